// Scripts that several files of tests share.

// Threads that run `add` side by side lose each other's updates, on line 5.
pub const adding = `
  let total = 0
  fn add(times) {
    while times > 0 {
      let seen = total
      total = seen + 1
      times = times - 1
    }
    return total
  }
  `

// The functions begin on line 10.
pub fn with_adding(functions: Str) -> Text { "{adding}\n{functions}" }

const rows = `
  fn rows(k) {
    let l = []
    while len(l) < k {
      l = l + [{id: total + len(l)}]
    }
    return l
  }
  `

pub fn with_rows(functions: Str) -> Text { with_adding("{rows}\n{functions}") }
