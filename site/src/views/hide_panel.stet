// The panel beside a hide that's being marked: the tools, its marks and its details.
import icons { Icon }
import ../rules/figures { Angle, angle_of }
import ../rules/leather { Grade, Hide, Mark, MarkKind, Shade, hide_tag }
import ../state/marking { Tool }
import ../state/store
import ../state/tracing
import ./keep_open { SavedWhenLeft }

pub view HidePanel(number: Int, hide: Hide) {
  live is_on_record = store.shop.has_been_cut_from(number)

  <section class="stack">
    <h2>"Mark the hide"</h2>
    <div class="tools" role="group" aria-label="Tools">
      for tool in Tool.all {
        <button aria-pressed={marking.tool == tool} on.click={marking.use(tool)}>
          <ToolIcon tool={tool}/>{tool.title}
        </button>
      }
    </div>
  </section>
  <section class="stack">
    <h2>"Its marks"</h2>
    <Marks hide={hide}/>
  </section>
  <section class="stack">
    <h2>"About {hide_tag(number)}"</h2>
    if @is_on_record {
      <p class="muted">
        if hide.source.is_blank() {
          "A bag traces back to this hide, so its shade and outline are fixed. Its source can be filled in once."
        } else {
          "A bag traces back to this hide, so its source, shade and outline are fixed."
        }
      </p>
    }
    <Details hide={hide} is_on_record={@is_on_record}/>
    <div class="row">
      <button disabled={@is_on_record} on.click={tracing.begin(:again(number))}>
        <Icon name={icons.pencil_line}/>"Trace again"
      </button>
      <button on.click={marking.remove_hide()}>
        if @is_on_record {
          <Icon name={icons.archive}/>"Put away"
        } else {
          <Icon name={icons.trash_2}/>"Remove hide"
        }
      </button>
    </div>
  </section>
}

view ToolIcon(tool: Tool) {
  match tool {
    :pick => <Icon name={icons.mouse_pointer_2}/>
    :good | :utility => <Icon name={icons.lasso}/>
    :stretchy => <Icon name={icons.move_diagonal}/>
    :blemish => <Icon name={icons.slash}/>
    :hole => <Icon name={icons.circle_dashed}/>
  }
}

view Marks(hide: Hide) {
  <div class="marks" role="group" aria-label="Marks">
    for i, mark in hide.marks key i {
      <button
        class="plain"
        aria-label="Mark {i + 1}, {title(mark.kind)}"
        aria-pressed={marking.selected == mark}
        on.click={marking.select(copy mark)}
      >
        {title(mark.kind)}
      </button>
    }
    if hide.marks.is_empty() {
      <small class="muted">"Nothing is marked yet, so it's all grade {hide.grade.letter}."</small>
    }
  </div>
  if marking.selected is some(mark) {
    <div class="card stack chosen">
      <div class="row">
        <span>
          <b>{title(mark.kind)}</b>" {mark.area.bounds.width()} × {mark.area.bounds.height()} mm"
        </span>
        <button class="small end" on.click={marking.remove_selected()}>"Remove mark"</button>
      </div>
      if mark.kind is :stretchy(line) {
        <Direction label="This patch gives at" angle={line} on.turn={marking.turn_selected(value)}/>
      }
    </div>
  }
}

fn title(kind: MarkKind) -> Text {
  match kind {
    :zone(grade) => "Grade {grade.letter}"
    :blemish => "Blemish"
    :hole => "Hole"
    :stretchy(_) => "Stretchy"
  }
}

view Details(hide: Hide, is_on_record: Bool) {
  <label>
    "Source"
    <SavedWhenLeft
      text={hide.source}
      placeholder="Tannery and lot"
      maxlength="80"
      disabled={is_on_record and not hide.source.is_blank()}
      on.save={marking.change_hide(it => it.source = value.trim())}
    />
  </label>
  <ShadePicker
    chosen={hide.shade}
    disabled={is_on_record}
    on.choose={marking.change_hide(it => it.shade = value)}
  />
  <label>
    "Unmarked leather"
    <select value={hide.grade} on.change={marking.change_hide(it => it.grade = value)}>
      for grade in Grade.all {
        <option value={grade.name}>"Grade {grade.letter}, {grade.title}"</option>
      }
    </select>
  </label>
  <Direction
    label="The hide gives at"
    angle={hide.stretch}
    on.turn={marking.change_hide(it => it.stretch = angle_of(value))}
  />
}

pub view ShadePicker(chosen: Shade?, on.choose: Shade, ...fieldset) {
  <fieldset class="shades" ...>
    <legend>"Shade: {chosen?.title else "not chosen"}"</legend>
    for shade in Shade.all {
      <input
        type="radio"
        name="shade"
        aria-label={shade.title}
        data-tip={shade.title}
        style.background-color={shade.color}
        checked={chosen == shade}
        on.change={on.choose(shade)}
      />
    }
  </fieldset>
}

// The arrow follows the slider, and the change is made when it's let go.
view Direction(label: Str, angle: Angle, on.turn: Int) {
  var sliding: Int? = none
  live degrees = @sliding else (Int(angle) % 180)

  <label class="direction">
    <span>
      "{label} {@degrees}° "<Icon name={icons.move_horizontal} style.rotate="{@degrees}deg"/>
    </span>
    <input
      type="range"
      aria-label={label}
      min="0"
      max="175"
      step="5"
      value={@degrees}
      on.input={@sliding = value}
      on.change={
        on.turn(value)
        @sliding = none
      }
      on.blur={@sliding = none}
    />
  </label>
}

pub view PutAway() {
  live numbers = store.shop.hides.keys().filter(number => store.shop.hides[number].is_put_away)

  if not @numbers.is_empty() {
    <details>
      <summary>"{@numbers.size.with_noun("hide", "hides")} put away"</summary>
      <div class="row">
        for number in @numbers {
          <button class="small" on.click={marking.bring_back(number)}>
            "Bring back {hide_tag(number)}"
          </button>
        }
      </div>
    </details>
  }
}
