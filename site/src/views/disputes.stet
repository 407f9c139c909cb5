// Draws where members disagree, by priority and by question.
import ../rules/disagreement { Opinion, Split, Spread }
import ../rules/group { Group }
import ../rules/marks
import ../rules/rounding { percentages }
import ../rules/wording
import ./seesaw { SeesawPicture }

const splits_shown = 5

// How many members' marks fit side by side along a scale, on a phone.
const marks_across = 11

// How a member's mark looks. An Avatar won't do, since two members can have the same initials.
data Mark { letters: Text, hue: Int }

fn marks_for(members: [Text]) -> Map<Text, Mark> {
  var member_marks = Map<Text, Mark>()
  for seat, letters in marks.for_members(members) {
    member_marks[members[seat]] = Mark { letters, hue: seat % 6 + 1 }
  }

  member_marks
}

pub view Spreads(names: List<Text>, found: Group) {
  spreads = disagreement.spreads(names.size, found.voices)
  shared = percentages(found.weights)
  member_marks = marks_for(found.voices.map(voice => voice.member.name))
  scale = (spreads.map(spread => spread.highest().percent).max() else 100).ceil_div(10) * 10

  <section class="card screen">
    <h2>"Where you disagree most"</h2>
    if spreads.all(spread => spread.width() == 0) {
      <p class="muted">"Nowhere. Everyone who's counted has the same percentages."</p>
    } else {
      <small class="muted">
        "Each member's weight, from 0 to {scale}%. The upright line is the group's."
      </small>
      <ul class="key">
        for member, mark in member_marks key member {
          <li><span class="avatar letters hue-{mark.hue}">{mark.letters}</span>" {member}"</li>
        }
      </ul>
      for spread in spreads {
        <SpreadRow
          name={names[spread.priority]}
          spread={spread}
          shared={shared[spread.priority]}
          scale={scale}
          member_marks={member_marks}
        />
      }
    }
  </section>
}

view SpreadRow(name: Text, spread: Spread, shared: Int, scale: Int, member_marks: Map<Text, Mark>) {
  (low, high) = (spread.lowest(), spread.highest())
  lanes = lanes_for(spread.opinions, scale)
  stretch = 100.0 / F64(scale)

  <div class="spread tone-{spread.priority}">
    <header>
      <h3>{name}</h3>
      if spread.width() > 0 {
        <small class="muted">"{low.member} {low.percent}% to {high.member} {high.percent}%"</small>
      }
      <span class="badge">"{spread.width().with_noun("point", "points")} apart"</span>
    </header>
    <div class="scale" aria-hidden="true" style.height="{((lanes.max() else 0) + 1) * 28}px">
      <div
        class="span"
        style.left="{F64(low.percent) * stretch}%"
        style.width="{F64(spread.width()) * stretch}%"
      ></div>
      <div class="shared" style.left="{F64(shared) * stretch}%"></div>
      for at, opinion in spread.opinions key at {
        mark = member_marks.get(opinion.member) else panic("every counted member has a mark")
        <span
          class="avatar letters mark hue-{mark.hue}"
          data-tip="{opinion.member}: {opinion.percent}%"
          style.left="{F64(opinion.percent) * stretch}%"
          style.top="{lanes[at] * 28}px"
        >
          {mark.letters}
        </span>
      }
    </div>
  </div>
}

// Puts the mark for each opinion in the first lane where it won't cover another.
fn lanes_for(opinions: [Opinion], scale: Int) -> List<Int> {
  var lanes = List<Int>(), last_in_lane = List<Int>()
  for opinion in opinions {
    lane = last_in_lane.find_where(last => (opinion.percent - last) * marks_across >= scale)
      else last_in_lane.size
    if lane == last_in_lane.size {
      last_in_lane.push(opinion.percent)
    } else {
      last_in_lane[lane] = opinion.percent
    }

    lanes.push(lane)
  }

  lanes
}

pub view Splits(names: List<Text>, found: Group) {
  splits = disagreement.splits(names.size, found.voices)

  <section class="card screen">
    <h2>"Questions to talk over"</h2>
    if splits.is_empty() {
      <p class="muted">"No two of you who are counted answered a question differently."</p>
    }
    for at, split in splits[..min(splits.size, min(names.size, splits_shown))] key at {
      <SplitRow names={names} split={split}/>
    }
  </section>
}

view SplitRow(names: List<Text>, split: Split) {
  <div class="dispute">
    <header>
      <h3>"{names[split.pair.left]} or {names[split.pair.right]}?"</h3>
      <span class="badge">"{wording.factor(split.gap)} apart"</span>
    </header>
    <div class="stands">
      for at, stand in [split.leftmost, split.rightmost] key at {
        <div>
          <SeesawPicture pair={split.pair} tilt={stand.answer.tilt(split.pair)}/>
          <p><b>"{stand.member}: "</b> {wording.said(names, stand.answer)}</p>
        </div>
      }
    </div>
  </div>
}
