// The lab's parts, and where each one is.
import calls { Edit }
import server/backend { Tx, User }
import ./access
import ./lookup
import ./records { Kind, Part, Remark }
import ./serials
import ./state { State }

pub data PartDetails { kind: Kind, description: Remark = "", is_retired: Bool = false }

fn PartDetails.new(part: Part) -> PartDetails {
  PartDetails { kind: part.kind, description: part.description, is_retired: part.is_retired }
}

pub data Location { robot: Text, position: Text }

// This is none for a part that isn't fitted.
fn location_of(db: State, serial: Str) -> Location? {
  place = try db.place_of(serial)
  Location {
    robot: lookup.robot(db, place.robot).name,
    position: lookup.position(db, place.position).name,
  }
}

pub data ListedPart { key serial: Text, details: PartDetails, location: Location? }

fn ListedPart.new(db: State, serial: Str, part: Part) -> ListedPart {
  ListedPart { serial, details: PartDetails(part), location: location_of(db, serial) }
}

// A known part that may have been meant by `typed`, which is new to the lab. It has only what a
// preview shows, since a change to any of it makes that preview stale.
pub data Lookalike { typed: Text, serial: Text, location: Location?, is_retired: Bool }

pub fn lookalikes(db: State, typed: Str) -> List<Lookalike> {
  found = db.parts.all_with_key(it => it.without_punctuation, serials.without_punctuation(typed))
  found.to_list().map(((serial, part)) => {
    Lookalike { typed, serial, location: location_of(db, serial), is_retired: part.is_retired }
  })
}

export query list(_: User, db: State) -> List<ListedPart> {
  db.parts.all().to_list().map(((serial, part)) => ListedPart(db, serial, part))
}

export query one(_: User, db: State, serial: Text) -> ListedPart {
  key = serials.read(serial)
  ListedPart(db, key, lookup.part(db, key))
}

export mutation add(edit db: State, edit tx: Tx, serial: Text, kind: Kind, description: Remark) {
  access.check_may_record(tx)
  new_serial = serials.read(serial)
  if db.parts.has(new_serial) {
    fail calls.invalid("{new_serial} is already listed.", field: "serial")
  }

  db.parts.insert(new_serial, Part { kind, description })
}

export mutation update(
  edit db: State,
  edit tx: Tx,
  serial: Text,
  change: Edit<PartDetails>,
) -> PartDetails {
  access.check_may_record(tx)
  key = serials.read(serial)
  saved = lookup.part(db, key)
  details = change.over(PartDetails(saved))
  PartDetails { kind, description, is_retired } = details
  if (is_retired or kind != saved.kind) and location_of(db, key) is some(location) {
    fail calls.invalid("{key} is fitted to {location.robot}. Take it out first.")
  }

  db.parts.put(key, Part { kind, description, is_retired })
  details
}
