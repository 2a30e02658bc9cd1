// The stitches on the needle as things to tap, of which one at a time is pinned.
import widgets/list_keys
import ../drawing/mesh { Mesh }

const top = -56.0
const height = 110.0

pub view Places(mesh: Mesh, pin: Size?, on.pin: Size) {
  fn press(key: KeyEvent, from: Size) {
    move = list_keys.move_for(key.key, :right_to_left_row) else return
    key.prevent_default()
    place = list_keys.item_after(move, from, mesh.on_needle().size, :stop, _ => true) else return
    on.pin(place)
    Window.focus("place-{place}")
  }

  <g role="radiogroup" aria-label="The stitches, from right to left">
    for place, knot in mesh.on_needle() key place {
      left = mesh.edge(place + 1)
      <rect
        id="place-{place}"
        class="place"
        x={left}
        y={top}
        width={mesh.edge(place) - left}
        height={height}
        rx="14"
        role="radio"
        aria-label="{place + 1}: {knot.stitch.label}"
        aria-checked={pin == some(place)}
        tabindex={if place == (pin else 0) { 0 } else { -1 }}
        on.click={on.pin(place)}
        on.keydown.space.prevent={on.pin(place)}
        on.keydown={press(event, place)}
      />
    }
  </g>
}

// A frame round the stitches from `from` up to `to`, with a word or two beneath it.
pub view Frame(mesh: Mesh, from: Int, to: Int, caption: Str) {
  live left = mesh.edge(to)
  live width = mesh.edge(from) - @left

  <g class="frame">
    <rect x={@left} y={top} width={@width} height={height} rx="14"/>
    <g transform="translate({@left + @width / 2.0} {top + height + 22.0})">
      <rect class="tag" x="-96" y="-17" width="192" height="34" rx="17"/>
      <text y="7">{caption}</text>
    </g>
  </g>
}
