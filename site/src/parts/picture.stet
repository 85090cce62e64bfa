// A drawing of a room, made from what's said about it. What's in doubt is a dashed outline with a
// question mark.
import ../rules/compare
import ../rules/facts { Facts }
import ../rules/terms { Aspect, Term }
import ./furniture
import ./outlooks

// A dashed outline is drawn for each aspect in `asked` that the facts leave open.
pub view Picture(facts: Facts, asked: [Aspect] = [], label: Str) {
  grade = term_of(facts, :grade)

  <svg class="picture" viewBox="0 0 360 160" role="img" aria-label={label} data-grade={grade?.name}>
    <rect class="wall" width="360" height="160"/>
    <rect class="floor" y="132" width="360" height="28"/>
    <rect class="skirting" y="128" width="360" height="5"/>
    for aspect in Aspect.all {
      if term_of(facts, aspect) is some(term) {
        <g data-shows={term.name}><Part term={term}/></g>
      } else if aspect == :outlook and not asked.has(aspect) {
        <furniture.DrawnBlind/>
      }
    }
    for aspect in asked {
      if term_of(facts, aspect) is none { <Doubt aspect={aspect}/> }
    }
  </svg>
}

// Returns none unless the facts settle on one term.
fn term_of(facts: Facts, aspect: Aspect) -> Term? {
  if compare.stated(facts, aspect) is :one(term) { term } else { none }
}

view Part(term: Term) {
  match term.aspect {
    :grade => <furniture.Stars count={term.rank + 1}/>
    :beds => <furniture.Beds term={term}/>
    :outlook => <outlooks.Window term={term}/>
    :outside => <furniture.Outside term={term}/>
    :meals => <furniture.Meals term={term}/>
    :cancellation => <furniture.DoorTag term={term}/>
    :guests => <furniture.Party term={term}/>
  }
}

table Spot  | x: Int | y: Int | width: Int | height: Int {
  over_bed  | 88     | 18     | 70         | 26
  bed       | 64     | 74     | 118        | 72
  window    | 212    | 16     | 132        | 74
  railing   | 212    | 92     | 132        | 24
  table_top | 230    | 122    | 96         | 30
  door      | 8      | 50     | 38         | 56
  doormat   | 8      | 116    | 46         | 40
}

table spot_for(aspect: Aspect) -> Spot {
  :grade        => :over_bed
  :beds         => :bed
  :outlook      => :window
  :outside      => :railing
  :meals        => :table_top
  :cancellation => :door
  :guests       => :doormat
}

view Doubt(aspect: Aspect) {
  spot = spot_for(aspect)

  <g class="doubt" data-doubts={aspect.name}>
    <rect x={spot.x} y={spot.y} width={spot.width} height={spot.height} rx="6"/>
    <text x={spot.x + spot.width / 2} y={spot.y + spot.height / 2 + 6}>"?"</text>
  </g>
}
