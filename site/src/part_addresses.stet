// The address of a part's screen has "~" for each "/" in its serial number, since a link can't hold
// a piece such as "/../".
import ../../src/records { SwapId }

pub fn part_href(serial: Str, before: SwapId? = none) -> Href {
  segment = serial.replace("/", "~")
  if before is some(id) { "/parts/{segment}?before={id}" } else { "/parts/{segment}" }
}

pub fn serial_in(segment: Str) -> Text { segment.replace("~", "/") }
