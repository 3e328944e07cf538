// The frame that the page's graphs are drawn in.

pub const left = 44.0
pub const right = 344.0
const top = 10.0
const bottom = 110.0

// The values at the two ends of an axis.
pub data Axis { low: Int, high: Int }

pub fn Axis.x(self, value: Int) -> F64 { (left + @share(value) * (right - left)).round() }

pub fn Axis.y(self, value: Int) -> F64 { (bottom - @share(value) * (bottom - top)).round() }

fn Axis.share(self, value: Int) -> F64 {
  if @low == @high { 0.5 } else { F64(value - @low) / F64(@high - @low) }
}

pub view Plot(label: Str, children: view()) {
  <svg class="plot" viewBox="0 0 364 134" role="img" aria-label={label}>children()</svg>
}

pub view BottomLabel(x: F64, text: Str) {
  <text x={x} y={bottom + 20.0} text-anchor="middle">{text}</text>
}

pub view SideLabel(y: F64, text: Str) {
  <line x1={left} x2={right} y1={y} y2={y}/>
  <text x={left - 8.0} y={y + 4.0} text-anchor="end">{text}</text>
}
