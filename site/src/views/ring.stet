// Draws priorities round a ring, with an arrow for each answer from the heavier to the lighter.
import ../rules/answers { Answer }
import ../rules/labels

// The drawing is 100 wide and 70 high, which leaves room for the names at its sides.
const height = 70.0
const radius = 25.0

// A ring of four or more is drawn narrower than it's high, so that a long word fits beside it.
const narrow_radius = 20.0

// With more corners than this, the arrows' numbers would cover each other.
const most_numbered_corners = 5

pub data Arrow { answer: Answer, is_circular: Bool }

data Point { x: F64, y: F64 }

fn corner_at(position: Int, count: Int) -> Point {
  angle = (360.0 * F64(position) / F64(count)).to_radians()
  across = if count > 3 { narrow_radius } else { radius }
  Point { x: 50.0 + across * angle.sin(), y: height / 2.0 - radius * angle.cos() }
}

// How far along an arrow its number goes. A square's diagonals cross in the middle.
fn number_offset(count: Int) -> F64? {
  if count > most_numbered_corners { return none }
  if count == 4 { 0.37 } else { 0.5 }
}

// Where a name goes. A triangle's lower two go beneath its base, where there's more room.
type Side = north | south | east | west | base

fn name_side(corner: Point, count: Int) -> Side {
  is_low = corner.y > height / 2.0
  if count == 3 and is_low { return :base }
  if corner.x > 51.0 { return :east }
  if corner.x < 49.0 { return :west }
  if is_low { :south } else { :north }
}

// How wide a name can be. It starts 4 from the middle of its corner.
fn name_room(side: Side, corner: Point) -> F64 {
  match side {
    :north | :south => 96.0
    :east => 96.0 - corner.x
    :west => corner.x - 4.0
    :base => 41.0
  }
}

table most_lines(side: Side, count: Int) -> Size {
  :north or :south | _     => 1
  _                | 0..=8 => 3
  _                | _     => 2
}

// The largest type for a name, in the drawing's units.
table type_size(count: Int) -> F64 {
  0..=3 => 4.2
  4..=8 => 3.8
  else  => 3.4
}

pub view Ring(names: List<Text>, corners: List<Size>, arrows: List<Arrow>, label: Text) {
  <div class="ring" class.crowded={corners.size > 8} role="img" aria-label={label}>
    <svg viewBox="0 0 100 {height}">
      for at, arrow in arrows.sorted_by(it => it.is_circular) key at {
        from = corners.find(arrow.answer.heavier) else continue
        to = corners.find(arrow.answer.lighter) else continue
        <ArrowLine
          arrow={arrow}
          from={corner_at(from, corners.size)}
          to={corner_at(to, corners.size)}
          number_at={number_offset(corners.size)}
        />
      }
      for position, priority in corners key priority {
        corner = corner_at(position, corners.size)
        <circle class="corner tone-{priority}" cx={corner.x} cy={corner.y} r="2.8"/>
      }
    </svg>
    for position, priority in corners key priority {
      <Name name={names[priority]} corner={corner_at(position, corners.size)} count={corners.size}/>
    }
  </div>
}

// A name whose words are too wide for its room is set in smaller type.
view Name(name: Text, corner: Point, count: Int) {
  side = name_side(corner, count)
  room = name_room(side, corner)
  ems = room / type_size(count)
  lines = labels.lines(name, ems, most_lines(side, count))

  <span
    class="side-{side.name}"
    style.left="{corner.x}%"
    style.top="{100.0 * corner.y / height}%"
    style.--room="{room}cqw"
    style.--ems="{max(ems, labels.widest(lines))}"
  >
    for at, line in lines key at { <b>{line}</b> }
  </span>
}

// It's drawn lying along the x axis, and then turned into place. A level answer has no head.
view ArrowLine(arrow: Arrow, from: Point, to: Point, number_at: F64?) {
  length = (to.x - from.x).hypot(to.y - from.y)
  degrees = (to.y - from.y).atan2(to.x - from.x).to_degrees()
  is_level = arrow.answer.times == 1

  <g
    class="arrow"
    class.circular={arrow.is_circular}
    transform="translate({from.x} {from.y}) rotate({degrees})"
  >
    <line class.level={is_level} x1="4" x2={length - 5.0}/>
    if not is_level { <path d="M{length - 3.4} 0 l-3.2 -1.4 v2.8 z"/> }
    if number_at is some(along) {
      <g transform="translate({length * along} 0) rotate({-degrees})">
        <circle r="2.6"/>
        <text y="1.05">
          if is_level { "=" } else { "{arrow.answer.times}×" }
        </text>
      </g>
    }
  </g>
}
