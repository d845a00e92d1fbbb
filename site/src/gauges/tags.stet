// The tags that show which stem each gauge is on.
import shading { Vec2 }
import ../plant/vine { Stem }
import ../sinkhole { stage }
import ../world { World }
import ./gauges { Letter }

// A tag is tied to its stem's `middle`, and lies `offset` from there. A graft's has an arrow that
// points `forward`. A faint one shows the gauge that a click would set.
pub data Tag { key letter: Letter, middle: Vec2, offset: Vec2, forward: Vec2?, is_faint: Bool }

pub fn tags_on(world: World) -> List<Tag> {
  var tags = List<Tag>()
  for letter, gauge in world.gauges.by_letter {
    tags.push(Tag(letter, world.plant.vine.stems[gauge.stem], tags))
  }

  if world.tool == :gauge
      and world.hand.target is :stem(id)
      and world.gauges.offer(id) is :free(letter) {
    tags.push(Tag { ..Tag(letter, world.plant.vine.stems[id], tags), is_faint: true })
  }

  tags
}

const radius: F32 = 1.35

// It goes above its stem, unless one of the others is in the way.
fn Tag.new(letter: Letter, stem: Stem, others: [Tag]) -> Tag {
  (middle, heading) = (stem.middle(), stem.curve.heading(0.5))
  across = heading.perpendicular()
  up = if across.y < 0 { across } else { -across }
  offset = [up * 4.2, up * -4.2, up * 7.5, up * -7.5].first_where(
    offset => others.all(
      other => (other.middle + other.offset - middle - offset).length() > radius * 2
    )
  ) else up * 11
  Tag {
    letter,
    middle,
    offset,
    forward: if stem.is_graft { heading } else { none },
    is_faint: false,
  }
}

pub view Tags(tags: List<Tag>) {
  <svg class="tags" viewBox="0 0 {stage.size.x} {stage.size.y}" aria-hidden="true">
    for tag in tags {
      (at, x, y) = (tag.middle - stage.top_left, tag.offset.x, tag.offset.y)
      <g transform="translate({at.x} {at.y})">
        <g class="tag" class.faint={tag.is_faint}>
          if tag.forward is some(way) {
            // This is beside the graft, on the other side from the tag.
            side = if way.perpendicular().dot(tag.offset) > 0 { -1 } else { 1 }
            <g transform="rotate({way.y.atan2(way.x).to_degrees()})">
              <path class="arrow" d="M-3 {side * 2} h6 m-1.3 -1 l1.3 1 l-1.3 1"/>
            </g>
          }
          <line x2="{x}" y2="{y}"/>
          <circle class="knot" r="0.4"/>
          <circle cx="{x}" cy="{y}" r="{radius}"/>
          <text x="{x}" y="{y}">{tag.letter.label}</text>
        </g>
      </g>
    }
  </svg>
}
