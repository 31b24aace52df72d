// The size orders that two games had left after each try, with each halving an equal step down.
// Places are percentages, so that the chart stretches to any width and its labels don't.

const powers_of_ten: List<Text> = ["1", "10", "100"]
const powers_of_a_thousand: List<Text> = ["1", "10³", "10⁶", "10⁹", "10¹²", "10¹⁵"]

// More numbers than this along the bottom would touch on a phone.
const most_ticks = 6

data Scale { tries: Int, orders: Int }

fn Scale.across(self, tries: Int) -> F64 { 100.0 * F64(tries) / F64(@tries) }

fn Scale.down(self, orders: Int) -> F64 { 100.0 - 100.0 * F64(orders).log2() / F64(@orders).log2() }

fn Scale.path(self, orders_left: [Int]) -> Text {
  points = List.filled_by(orders_left.size, at => "{@across(at)} {@down(orders_left[at])}")
  "M" + points.join("L")
}

data Level { key name: Text, orders: Int }

fn Scale.levels(self) -> List<Level> {
  (base, names) = if @orders < 1000 { (10, powers_of_ten) } else { (1000, powers_of_a_thousand) }
  List
    .filled_by(names.size, at => Level { name: names[at], orders: base.pow(at) })
    .filter(level => level.orders <= @orders)
}

fn Scale.ticks(self) -> List<Int> {
  var step = 5
  while @tries / step >= most_ticks { step *= 2 }
  List.filled_by(@tries / step + 1, at => at * step)
}

// Both lists begin with the orders that there were before any try.
pub view Chart(ours: [Int], theirs: [Int], their_name: Str, shared: Size, shown: Size) {
  scale = Scale { tries: max(ours.size, theirs.size) - 1, orders: ours[0] }
  parting = scale.across(shared)

  <div class="legend">
    <span><i class="ours"></i>"this game"</span>
    <span><i class="theirs"></i>{their_name}</span>
    <span><i class="parting"></i>"where they part"</span>
    <span><i class="shown"></i>"try shown"</span>
  </div>
  <div class="chart">
    <svg role="img" aria-label="Size orders left after each try, in this game and {their_name}">
      for level in scale.levels() {
        y = scale.down(level.orders)
        <line class="rule" x1="0" x2="100%" y1="{y}%" y2="{y}%"/>
        <text class="level" x="-8" y="{y}%">{level.name}</text>
      }
      for tries in scale.ticks() {
        <text class="try" x="{scale.across(tries)}%" y="100%" dy="20">"{tries}"</text>
      }
      <line class="shown" x1="{scale.across(shown)}%" x2="{scale.across(shown)}%" y1="0" y2="100%"/>
      <line class="parting" x1="{parting}%" x2="{parting}%" y1="0" y2="100%"/>
      <svg viewBox="0 0 100 100" preserveAspectRatio="none">
        <path class="theirs" d={scale.path(theirs)}/>
        <path class="ours" d={scale.path(ours)}/>
      </svg>
      if theirs.get(shown) is some(orders) {
        <circle class="theirs" cx="{scale.across(shown)}%" cy="{scale.down(orders)}%" r="5"/>
      }
      <circle class="ours" cx="{scale.across(shown)}%" cy="{scale.down(ours[shown])}%" r="3.5"/>
    </svg>
  </div>
  <small class="muted">
    "Size orders left after each try. Each halving is an equal step down."
  </small>
}
