// The work that the searches may still do. A step is one visit to a row, a reference or a cell.
pub type Budget { pub readonly left: Size }

pub fn Budget.new(steps: Size) -> Budget { Budget { left: steps } }

pub fn Budget.is_spent(self) -> Bool { @left == 0 }

// Work is paid for after it's done, so the last piece may cost more than was left.
pub fn Budget.spend(edit self, steps: Size) { @left -= min(steps, @left) }

// Lets `work` spend one in `parts` of what's left.
pub fn Budget.lend<T>(edit self, parts: Size, work: fn(edit Budget) -> T) -> T {
  lent = @left / parts
  var share = Budget(lent)
  result = work(edit share)
  @spend(lent - share.left)
  result
}
