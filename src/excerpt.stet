// How many items a finding has, and the first few of them.
pub type Excerpt<T> { pub readonly count: Size, pub readonly examples: List<T> }

pub fn excerpt_of<T: Copy + Equal>(items: [T], max_examples: Size) -> Excerpt<T> {
  claim result.count == items.size and result.examples == items.first_items(max_examples)

  Excerpt { count: items.size, examples: copy items.first_items(max_examples) }
}
