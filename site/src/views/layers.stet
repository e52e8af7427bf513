// The three layers that the player paints.
import browser
import ../easel
import ../pictures/shape { Point }
import ../pictures/sheet
import ../rules/scene { Cell }
import ../rules/stack { Color, Layer }
import ../session
import ../stroke
import ../words
import ./canvas { Canvas, point_of }
import ./presses { KeyUse }

const main_button = 0
const right_button = 2

var page_height_at_press = 0.0

// A stroke can make a message go. If the page shrank then, the layer could slide under the brush.
pub live least_page_height = if stroke.is_under_way { @page_height_at_press } else { 0.0 }

table depth(layer: Layer) -> Str {
  :forecaster => "front"
  :desk       => "middle"
  :map        => "back"
}

pub view Layers() {
  <section class="layers" aria-label="Layers">
    for layer in Layer.all { <Sheet layer={layer}/> }
    <p class="sr-only cursor" aria-live="polite">
      if easel.cursor is some(spot) {
        {words.of_contents(session.game, Cell { layer: easel.layer, spot })}
      }
    </p>
  </section>
}

// This waits for any dialog to close, since that hands the focus back to where it was before.
pub action focus_sheet(layer: Layer) {
  restart if running

  await next_draw()
  Window.focus("sheet-{layer.name}")
}

// The browser merges moves that come faster than the page can draw. It lists them only for a page
// that's served securely.
fn points_passed(event: PointerEvent) -> List<Point> {
  latest = point_of(event.x, event.y, event.width)
  merged = browser.event_of(event.handle)?.as<browser.PointerEvent>() else return [latest]
  moves = merged.get_coalesced_events() catch _ { return [latest] }
  (left, top) = (event.client_x - event.x, event.client_y - event.y)
  moves.map(it => point_of(it.client_x - left, it.client_y - top, event.width)) + [latest]
}

fn begin_stroke(layer: Layer, event: PointerEvent) {
  point = point_of(event.x, event.y, event.width)
  @page_height_at_press = document.body.get_bounding_client_rect().height
  if event.button == main_button { stroke.press(event.id, layer, point, easel.brush) }
  if event.button == right_button { stroke.press(event.id, layer, point, none) }
}

fn press_key(event: KeyEvent) {
  if event.ctrl or event.meta or event.alt { return }
  match event.key {
    "ArrowUp" => easel.move_cursor(-1, 0, session.size)
    "ArrowDown" => easel.move_cursor(1, 0, session.size)
    "ArrowLeft" => easel.move_cursor(0, -1, session.size)
    "ArrowRight" => easel.move_cursor(0, 1, session.size)
    " " | "Enter" => use_brush(event, easel.brush)
    "Backspace" | "Delete" => use_brush(event, none)
    else => return
  }

  event.prevent_default()
}

fn use_brush(event: KeyEvent, brush: Color?) {
  use: KeyUse = if easel.is_pencil_on { :cross_out } else { :paint }
  if presses.key_counts(event, use) { stroke.dab_at_cursor(brush) }
}

view Sheet(layer: Layer) {
  live is_active = easel.layer == layer
  live picture =
    sheet.draw(session.game, layer) + sheet.draw_hint(session.size, layer, session.hint)
  live crosses = sheet.draw_crosses(session.game, layer)
  live blanks = session.game.blanks(layer)

  <div class="panel layer {layer.name}" class.active={@is_active}>
    <h2>
      {words.title(layer)}
      <small>{depth(layer)}</small>
      <span class="blanks">
        if @blanks > 0 { "{@blanks} to paint" }
      </span>
    </h2>
    <div
      id="sheet-{layer.name}"
      class="sheet"
      role="application"
      tabindex="0"
      aria-label="{words.title(layer)} layer"
      on.focus={easel.choose_layer(layer)}
      on.keydown={press_key(event)}
      on.pointerdown={presses.press_layer(event, () => begin_stroke(layer, event))}
      on.pointermove={stroke.move_pointer(event.id, layer, points_passed(event))}
      on.pointerup={stroke.lift(event.id)}
      on.pointercancel={stroke.lift(event.id)}
      on.lostpointercapture={stroke.lift(event.id)}
      on.contextmenu={event.prevent_default()}
    >
      <Canvas
        shapes={@picture + sheet.draw_cursor(session.size, easel.cursor, @is_active) + @crosses}
        role="img"
        aria-label={words.of_layer(session.game, layer)}
      />
      // The page can scroll only to an element, so this empty one lies over the hint's cell.
      if session.hint is some(hint) and hint.cell.layer == layer {
        area = sheet.grid(session.size).area(hint.cell.spot)
        <div
          id="marked-cell"
          style.left="{area.x}%"
          style.top="{area.y}%"
          style.width="{area.width}%"
        ></div>
      }
    </div>
    // A narrow screen has room for one layer at full size, and this covers each of the others.
    <button
      class="plain enlarge"
      aria-label="Enlarge the {layer.name}"
      on.click={easel.choose_layer(layer)}
    ></button>
  </div>
}
