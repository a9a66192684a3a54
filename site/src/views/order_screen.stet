// The screen with the order, and the patterns of each style.
import icons { Icon }
import ../rules/draft { StyleDraft }
import ../rules/leather { Shade, square_feet }
import ../rules/pattern { Part, Style }
import ../state/ordering
import ../state/progress
import ../state/store
import ./bag_picture { BagPicture }
import ./keep_open { SavedWhenLeft }
import ./piece_drawing { PatternIcon }
import ./style_editor { StyleEditor }

pub view OrderScreen() {
  live order = store.shop.order

  <div class="sheet">
    <header>
      <h2>"Order {@order.number}"</h2>
      <button on.click={ordering.start_next_order()}>"Start the next order"</button>
    </header>
    <div class="order-facts">
      <label>
        "Customer"
        <SavedWhenLeft
          key={@order.number}
          text={@order.customer}
          maxlength="80"
          on.save={ordering.set_customer(value)}
        />
      </label>
      <Totals/>
    </div>
    <header>
      <h2>"Styles"</h2>
      <button on.click={ordering.open_form(StyleDraft {})}>
        <Icon name={icons.plus}/>"New style"
      </button>
    </header>
    if store.shop.styles.is_empty() {
      <p class="empty">
        "There are no styles yet. Add one, with a pattern for each of its pieces."
      </p>
    }
    <div class="styles">
      for style in store.shop.styles key style.id {
        <StyleSheet style={style} on.edit={ordering.open_form(StyleDraft.of(style))}/>
      }
    </div>
  </div>
  if ordering.editing is some(draft) {
    <StyleEditor first={draft} on.close={ordering.close_form()}/>
  }
}

view Totals() {
  live shop = store.shop

  <dl class="stats">
    <div>
      <dt>"Bags ordered"</dt><dd>"{@shop.styles.sum(style => Int(@shop.ordered(style.id)))}"</dd>
    </div>
    <div><dt>"Still to cut"</dt><dd>"{progress.of_this_order.size}"</dd></div>
    <div>
      <dt>"Their pieces cover"</dt>
      <dd>{square_feet(@shop.area_to_cut())}</dd>
    </div>
  </dl>
}

view StyleSheet(style: Style, on.edit) {
  live shade = store.shop.ordered_shade(style.id)

  <section class="card style-sheet" aria-label={style.name}>
    <header>
      <BagPicture look={style.look} shade={@shade else :tan}/>
      <hgroup>
        <h3>{style.name}</h3>
        <p>"{style.piece_count().with_noun("piece", "pieces")}, {square_feet(style.area())}"</p>
      </hgroup>
    </header>
    <div class="ordered">
      <label>
        "Bags"
        <input
          type="number"
          min="0"
          max="99"
          aria-label="Bags of {style.name}"
          value={store.shop.ordered(style.id)}
          on.change={ordering.set_quantity(style.id, value)}
        />
      </label>
      <label>
        "Shade"
        <select
          aria-label="Shade of {style.name}"
          value={@shade}
          on.change={ordering.set_shade(style.id, value)}
        >
          <option value="">"Any"</option>
          for it in Shade.all { <option value={it.name}>{it.title}</option> }
        </select>
      </label>
    </div>
    <ul class="parts">
      for part in style.parts key part.id {
        <li>
          <PatternIcon part={part}/>
          <div><b>"{part.name} ×{part.count}"</b><small>{needs(part)}</small></div>
          <span class="badge">"Grade {part.grade.letter}"</span>
        </li>
      }
    </ul>
    <div class="row">
      <button class="small" aria-label="Edit {style.name}" on.click={on.edit()}>
        <Icon name={icons.pencil}/>"Edit patterns"
      </button>
      <button
        class="small ghost"
        aria-label="Remove {style.name}"
        on.click={ordering.remove_style(style)}
      >
        "Remove"
      </button>
    </div>
  </section>
}

fn needs(part: Part) -> Text {
  var facts: List<Text> = ["{part.length} × {part.width} mm"]
  facts.push(if part.margin == 0 { "raw edge" } else { "{part.margin} mm margin" })
  if part.stretch is not :either { facts.push(part.stretch.title.lower_ascii()) }
  if not part.is_visible { facts.push("inside, any shade") }
  facts.join(" · ")
}
