// The stitches of the row that's being read as things to tap, of which one at a time is pinned.
import widgets/list_keys
import ../drawing/mesh { Mesh, row_height }

const needle_top = -56.0
pub const tag_width = 192.0
const tag_height = 34.0

// How far under its frame the middle of the first tag hangs.
const tag_drop = 24.0

// The room between the two tags of a pair, if one is under the other.
const tag_gap = 4.0

// The most that a tag sticks out past an end of the row, which is less than the picture's margin.
const tag_overhang = 44.0

// A stitch takes in the loop that it made, which is on the needle or in the purled row.
fn top(mesh: Mesh) -> F64 {
  if mesh.depth() == 0.0 { needle_top } else { mesh.depth() - row_height }
}

// Just under the feet of the stitches.
pub fn bottom(mesh: Mesh) -> F64 { mesh.depth() + 46.0 }

// The stitches from `from` up to `to`. It's square over their loops and then follows their lean, so
// that a tap on a decrease doesn't land on the hole beside it.
fn outline(mesh: Mesh, from: Int, to: Int) -> Text {
  (right, left, waist) = (mesh.edge(from), mesh.edge(to), mesh.depth() - 6.0)
  "M{left} {top(mesh)}H{right}V{waist}L{mesh.foot_edge(from)} {bottom(mesh)}"
    + "H{mesh.foot_edge(to)}L{left} {waist}Z"
}

pub view Places(mesh: Mesh, label: Str, pin: Size?, on.pin: Size) {
  fn press(key: KeyEvent, from: Size) {
    move = list_keys.move_for(key.key, :right_to_left_row) else return
    key.prevent_default()
    place = list_keys.item_after(move, from, mesh.being_read().size, :stop, _ => true) else return
    on.pin(place)
    Window.focus("place-{place}")
  }

  <g role="radiogroup" aria-label="{label}, from right to left">
    for place, knot in mesh.being_read() key place {
      <path
        id="place-{place}"
        class="place"
        d={outline(mesh, place, place + 1)}
        role="radio"
        aria-label="{place + 1}: {knot.stitch.label}"
        aria-checked={pin == some(place)}
        tabindex={if place == (pin else 0) { 0 } else { -1 }}
        on.click={on.pin(place)}
        on.keydown.space.prevent={on.pin(place)}
        on.keydown={press(event, place)}
      />
    }
  </g>
}

// Everything above the row that's being read, from x = `left`, as one thing to tap. The keys stay
// in the row that's being read, so they have no need of it.
pub view NeedleRow(mesh: Mesh, left: F64, width: F64, on.tap) {
  <rect
    class="needle-row"
    x={left}
    y={needle_top}
    width={width}
    height={top(mesh) - needle_top}
    role="presentation"
    on.click={on.tap()}
  />
}

fn foot_middle(mesh: Mesh, from: Int, to: Int) -> F64 {
  (mesh.foot_edge(from) + mesh.foot_edge(to)) / 2.0
}

// The middle of the tag for these stitches.
pub fn tag_middle(mesh: Mesh, from: Int, to: Int) -> F64 {
  inset = tag_width / 2.0 - tag_overhang
  foot_middle(mesh, from, to).clamp(mesh.edge(mesh.being_read().size) + inset, mesh.edge(0) - inset)
}

pub fn first_tag_bottom(mesh: Mesh) -> F64 { bottom(mesh) + tag_drop + tag_height / 2.0 }

// A frame round the stitches from `from` up to `to`, with a tag beneath it. The second tag of a
// pair hangs lower, in case the two are close.
pub view Frame(mesh: Mesh, from: Int, to: Int, caption: Str, nth: Int) {
  live drop = tag_drop + (tag_height + tag_gap) * F64(nth)
  live middle = tag_middle(mesh, from, to)

  <g class="frame">
    <path d={outline(mesh, from, to)}/>
    <g transform="translate({@middle} {bottom(mesh) + @drop})">
      <path d="M{foot_middle(mesh, from, to) - @middle} 0V{-@drop}"/>
      <rect
        class="tag"
        x={-tag_width / 2.0}
        y={-tag_height / 2.0}
        width={tag_width}
        height={tag_height}
        rx={tag_height / 2.0}
      />
      <text y="7">{caption}</text>
    </g>
  </g>
}
