// A list that shares its items with its prefixes, a chunk at a time.
//
// A run may take and install thousands of snapshots of one long log, and none of them copies it.

// A prefix costs a pointer for each whole chunk, and a copy of each item after those.
const chunk_size = 256

pub type SharedList<T: Copy + Owned> {
  chunks: List<Frozen<List<T>>> = [],
  rest: List<T> = [],  // Too few for a chunk.
  pub readonly size: Size = 0,
  pub readonly items: ProofOnly<List<T>> = proof_only([]),  // The same list, for claims.
}
  claim @size == @items.size and @chunks.size == @size / chunk_size
  claim identical(@rest, @items[@chunks.size * chunk_size..])
  claim every i, chunk in @chunks {
    identical(chunk.value, @items[i * chunk_size..(i + 1) * chunk_size])
  }

pub fn SharedList.new() -> SharedList<T> { SharedList {} }

pub fn SharedList.at(self, offset: Int) -> read T {
  require 0 <= offset < @size

  claim identical(result, @items[offset])

  @chunk(offset / chunk_size)[offset % chunk_size]
}

pub fn SharedList.get(self, offset: Int) -> read T? {
  claim identical(result, @items.get(offset))

  if 0 <= offset < @size { @at(offset) } else { none }
}

pub fn SharedList.last(self) -> read T? { @get(@size - 1) }

pub fn SharedList.map<T: Copy + Owned, U: Owned>(self, change: pure fn(T) -> U) -> List<U> {
  List.filled_by(@size, offset => change(@at(offset)))
}

pub fn SharedList.prefix(self, size: Size) -> SharedList<T> {
  require size <= @size

  claim identical(result.items, @items[..size])

  SharedList {
    chunks: copy @chunks[..size / chunk_size],
    rest: copy @chunk(size / chunk_size)[..size % chunk_size],
    size,
    items: proof_only(@items[..size]),
  }
}

pub fn SharedList.push(edit self, take item: T) {
  claim identical(@items, old @items + [old item])

  @items = proof_only(@items + [item])
  @size += 1
  @rest.push(item)
  if @rest.size == chunk_size { @chunks.push(Frozen.of(replace(edit @rest, []))) }
}

// Keeps at most the first `size` items.
pub fn SharedList.truncate(edit self, size: Size) {
  claim identical(@items, (old @items)[..min(size, old @size)])

  if size >= @size { return }
  whole = size / chunk_size
  if whole < @chunks.size { @rest = copy @chunks[whole].value }
  @chunks.truncate(whole)
  @rest.truncate(size % chunk_size)
  @size = size
  @items = proof_only(@items[..size])
}

// Replaces everything from the offset `from` on with the other list's items at `from..to`.
pub fn SharedList.splice(edit self, other: SharedList<T>, from: Size, to: Size) {
  require from <= @size, from <= to <= other.size

  claim identical(@items, (old @items)[..from] + other.items[from..to])

  @truncate(from)
  while @size < to {
    if @rest.is_empty() and @size + chunk_size <= to {
      @chunks.push(other.chunks[@size / chunk_size])
      @items = proof_only(@items + other.items[@size..@size + chunk_size])
      @size += chunk_size
    } else {
      @push(other.at(@size))
    }
  }
}

fn SharedList.chunk(self, number: Int) -> [T] {
  if number < @chunks.size { @chunks[number].value } else { @rest }
}
