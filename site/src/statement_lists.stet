// The tests and the parts of a sign-off, which its draft shows in the same way.
import locale
import ../../src/corrections { Notes }
import ../../src/records { StatedResult, StatedTest, Statement }
import ./cells { StandingBadge }
import ./labels { CorrectedMark, Serial }
import ./text_direction { Isolated }

// `waiver` is drawn under each test, so that a draft's can keep its text while it isn't needed.
pub view StatementLists(
  statement: Statement,
  notes: Map<StatedResult, Notes>,
  is_signed: Bool,
  waiver: view(StatedTest),
) {
  <div>
    <h3>"Bench tests"</h3>
    if statement.tests.is_empty() { <p class="muted">"No test is in use."</p> }
    <ul class="list stated-tests">
      for stated in statement.tests {
        <li>
          <div class="row">
            <strong>{stated.name}</strong>
            if is_signed and stated.standing is not :stands {
              <span class="badge warning">"Waived"</span>
            }
            <StandingBadge standing={stated.standing}/>
          </div>
          if stated.latest is some(latest) {
            <small class="muted">
              <a href="/runs/{latest.run}">"Run {latest.run}"</a>
              " · Revision {latest.revision} · " <Isolated name={latest.engineer}/>
              " · {locale.date_time(latest.at)}"
            </small>
            if notes.get(latest) is some(found) {
              if not found.words.is_blank() { <p class="written notes">{found.words}</p> }
              if found.corrected_at is some(at) { <CorrectedMark at={at}/> }
            }
          }
          waiver(stated)
        </li>
      }
    </ul>
  </div>
  <div>
    <h3>"Parts fitted"</h3>
    if statement.parts.is_empty() { <p class="muted">"No position is in use."</p> }
    <ul class="stated-parts">
      for part in statement.parts {
        <li class="fitted"><span>{part.name}</span><Serial serial={part.serial}/></li>
      }
    </ul>
  </div>
}
