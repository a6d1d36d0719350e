// Finds the runs of consecutive marks in a batch.
import masks
import ./points { max_points }

// A bit for each of a batch's strokes.
pub type Marks = [u64; max_points / 64]

pub spec fn is_marked(marks: Marks, i: Int) -> Bool {
  0 <= i < max_points and has_bit(marks[i / 64], i % 64)
}

// Whether the edges are the start and end of each run in turn, as far as item `upto`.
pub spec fn are_edges(marks: Marks, edges: [u8], upto: Int) -> Bool {
  (edges.size % 2 == 1) == is_marked(marks, upto - 1)
    and (every j in 0..edges.size { edges[j] < end_of(edges, j, upto) <= upto })
    and (every j in 0..edges.size {
      every i in Int(edges[j])..end_of(edges, j, upto) { is_marked(marks, i) == (j % 2 == 0) }
    })
    and every i in 0..upto {
      if is_marked(marks, i) {
        any j in 0..edges.size { edges[j] <= i < end_of(edges, j, upto) }
      }
    }
}

pub spec fn end_of(edges: [u8], j: Int, upto: Int) -> Int {
  if 0 <= j + 1 < edges.size { Int(edges[j + 1]) } else { upto }
}

// A run starts or ends wherever an item is marked and the one before isn't, or the reverse. This
// lists those places, and returns how many there are.
pub inline fn find_edges(marks: Marks, edit edges: [u8; max_points]) -> Size {
  claim result <= max_points and are_edges(marks, edges[..result], max_points)

  var count: Size = 0, carry = u64(0)
  for word in 0..max_points / 64 {
    invariant count <= word * 64 and are_edges(marks, edges[..count], word * 64)
    invariant carry == u64(is_marked(marks, word * 64 - 1))

    at = word * 64
    var changes = changes_in(marks[word], carry)
    carry = marks[word] >> 63
    spec var from = 0
    while changes != 0 {
      invariant 0 <= from <= 64
        and count <= at + from
        and are_edges(marks, edges[..count], at + from)
      invariant every k in 0..64 {
        has_bit(changes, k) == (k >= from and is_edge(marks, at + k))
      }

      k = masks.first_set_bit(changes)
      proof no_edge_between(marks, edges[..count], at + from, at + k)
      proof one_more_edge(marks, edges[..count], u8(at + k))
      edges[count] = u8(at + k)
      count += 1
      changes = masks.clear_first_set_bit(changes)
      spec from = k + 1
    }

    prove every i in at + from..at + 64 { not is_edge(marks, i) }
  }

  count
}

spec fn is_edge(marks: Marks, i: Int) -> Bool { is_marked(marks, i) != is_marked(marks, i - 1) }

inline fn changes_in(word: u64, carry: u64) -> u64 {
  proved require carry <= 1
  claim every k in 0..64 {
    has_bit(result, k)
      == (has_bit(word, k) != if k == 0 { carry == 1 } else { has_bit(word, k - 1) })
  }

  word ^ ((word <<% 1) | carry)
}

proof fn no_edge_between(marks: Marks, edges: [u8], from: Int, to: Int) {
  require 0 <= from <= to, are_edges(marks, edges, from)
  require every i in from..to { not is_edge(marks, i) }
  claim are_edges(marks, edges, to)

  prove every i in from - 1..to { is_marked(marks, i) == is_marked(marks, from - 1) }
}

proof fn one_more_edge(marks: Marks, edges: [u8], at: u8) {
  require are_edges(marks, edges, at), is_edge(marks, at)
  claim are_edges(marks, edges + [at], at + 1)
}
