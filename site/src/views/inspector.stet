// The strip under the table, which says why the chosen piece is accepted or refused, or what
// became of the piece from the chosen gap.
import icons { Icon }
import locale
import ../rules/inspection { Fault }
import ../rules/pattern { Part, Stretch }
import ../rules/record { bag_tag }
import ../state/layout { Shown }
import ../state/recording
import ../state/store

pub view Inspector(shown: Shown) {
  live part = shown.piece.part
  live faults = shown.findings.map(finding => finding.fault)

  <section class="strip inspector" aria-label="Chosen piece">
    <header>
      <h2>{@part.name}</h2>
      if @faults.is_empty() {
        <span class="badge success" role="status">"Accepted"</span>
      } else {
        <span class="badge danger" role="status">"Refused"</span>
      }
      <small class="muted">"{@part.length} × {@part.width} mm, at {shown.piece.pose.angle}°"</small>
      <div class="row end">
        <button
          class="icon small"
          aria-label="Turn left 15°"
          data-tip="Turn left"
          data-tip-keys="Shift+R"
          on.click={layout.turn(-15)}
        >
          <Icon name={icons.rotate_ccw}/>
        </button>
        <button
          class="icon small"
          aria-label="Turn right 15°"
          data-tip="Turn right"
          data-tip-keys="R"
          on.click={layout.turn(15)}
        >
          <Icon name={icons.rotate_cw}/>
        </button>
        <button class="small" on.click={layout.find_a_place()}>
          <Icon name={icons.locate_fixed}/>"Find a place"
        </button>
        <button
          class="icon small"
          aria-label="Take off the hide"
          data-tip="Take off the hide"
          data-tip-keys="Delete"
          on.click={layout.lift()}
        >
          <Icon name={icons.trash_2}/>
        </button>
      </div>
    </header>
    <ul class="checks">
      for i, check in checks(@part, @faults) key i {
        <li class.failed={not check.is_met}>
          <Icon name={if check.is_met { icons.check } else { icons.x }}/>
          {check.text}
        </li>
      }
    </ul>
  </section>
}

pub view GapInspector(shown: Shown) {
  (some(serial), some(cut)) = (shown.cut_for, store.shop.cut_of(shown.id)) else return

  <section class="strip inspector" aria-label="Chosen gap">
    <header>
      <h2>"{cut.piece.part.name} of {bag_tag(serial)}"</h2>
      <small class="muted">"Cut on {locale.date(cut.date)}"</small>
      if cut.spoiled_on is some(day) {
        <span class="badge danger" role="status">"Spoiled on {locale.date(day)}"</span>
      } else {
        <div class="row end">
          <button class="small" on.click={recording.spoil(cut)}>"Spoiled"</button>
        </div>
      }
    </header>
  </section>
}

data Check { is_met: Bool, text: Text }

fn checks(part: Part, faults: [Fault]) -> List<Check> {
  [
    grade_check(part, faults),
    check(not faults.has(:blemish), "No blemish on its face", "A blemish would show"),
    check(not faults.has(:wrong_stretch), part.stretch.title, stretch_problem(part.stretch)),
    check(not faults.has(:off_hide), "On the hide", "Runs off the hide"),
    check(not faults.has(:hole), "No holes", "Crosses a hole"),
    check(not faults.has(:overlap), "Clear of others", "Overlaps another piece"),
  ]
}

fn check(is_met: Bool, if_met: Str, if_not: Str) -> Check {
  Check { is_met, text: if is_met { if_met } else { if_not } }
}

fn grade_check(part: Part, faults: [Fault]) -> Check {
  found = faults.filter_map(fault => if fault is :low_grade(grade) { some(grade) } else { none })
  match found.min_by(grade => grade.rank) {
    some(worst) => Check {
      is_met: false,
      text: "Needs grade {part.grade.letter}, lies on {worst.letter}",
    }
    none => Check {
      is_met: true,
      text: if part.grade is :a { "Grade A" } else { "Grade {part.grade.letter} or better" },
    }
  }
}

fn stretch_problem(need: Stretch) -> Str {
  if need is :firm { "Would stretch along its length" } else { "Wouldn't give along its length" }
}
