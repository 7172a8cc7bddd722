# Harder cases, most of which need frames.

fn fib(n) {
  if n < 2 { n } else { fib(n - 1) + fib(n - 2) }
}

fn ackermann(m, n) {
  if m == 0 { return n + 1 }
  if n == 0 { return ackermann(m - 1, 1) }
  ackermann(m - 1, ackermann(m, n - 1))
}

fn hanoi(disks, from, to, spare) {
  if disks > 0 {
    hanoi(disks - 1, from, spare, to)
    print disks, from, to
    hanoi(disks - 1, spare, to, from)
  }
}

# The items that are below the pivot, or else those that aren't.
fn part(xs, pivot, below) {
  if xs == [] { return [] }
  if (head(xs) < pivot) == below {
    head(xs) :: part(tail(xs), pivot, below)
  } else {
    part(tail(xs), pivot, below)
  }
}

fn sort(xs) {
  if xs == [] { return [] }
  pivot, rest = head(xs), tail(xs)
  sort(part(rest, pivot, 1)) ++ [pivot] ++ sort(part(rest, pivot, 0))
}

# Adding first would stop at a bad item, before the later ones had been printed.
fn noisy_total(xs) {
  if xs == [] { return 0 }
  print head(xs)
  head(xs) + noisy_total(tail(xs))
}

# A call inside a loop.
fn height(tree) {
  if not is_list(tree) { return 0 }
  best = 0
  while tree != [] {
    below = height(head(tree))
    if below > best { best = below }
    tree = tail(tree)
  }
  best + 1
}

fn main() {
  hanoi(2, 1, 3, 2)
  print sort([3, 1, 4, 1, 5, 9, 2, 6])
  [fib(20), ackermann(2, 3), noisy_total([7, 8]), height([1, [[2], 3], []])]
}
