import random
import tasks
import ./estimates { empty_sheet_bytes, memory_for, tie_bytes }
import ./families
import ./fixtures { Width, narrow, pack, settled_chain }
import ./model
import ./passes
import ./plain { PlainSearch }
import ./rows { Layout }

fn check_against_plain(degree: Size, moves: [model.Images], max_size: Size, block_size: Size) {
  group = settled_chain(degree, moves)
  split = blocks.split_for(group, block_size)
  var ranked = Ranked(Blocks(group, split), moves.map(move => narrow(move)), max_size, 1 << 30)
  did_fit = ranked.fill().is_complete
  check_contents(ranked, did_fit, moves, PlainSearch(degree, moves, max_size))
}

fn check_contents(ranked: Ranked, did_fit: Bool, moves: [model.Images], expected: PlainSearch) {
  degree = Int(ranked.blocks.chain.degree)
  expect did_fit == expected.is_complete and ranked.size == expected.elements.size
  var marked = 0, recipes = List<(Size, List<Size>)>()
  for block in 0..ranked.blocks.count {
    ranked.each_found(block, _ => { marked += 1 })
  }

  for index, element in expected.elements {
    recipe = ranked.first_recipe(narrow(element)) else panic("an element is missing")
    expect model.follow(degree, moves, recipe) == element and recipe.size == expected.depths[index]
    recipes.push((recipe.size, recipe))
  }

  expect marked == ranked.size and recipes.is_sorted()
  expect families.census(ranked, Layout(degree), moves.map(move => pack(move)))
    == fixtures.plain_census(expected.elements)
}

test "a ranked table has the plain search's elements, and its recipes sort them" (
  width: Width,
  seed: u32,
) {
  var rng = random.new(seed)
  moves = model.small_generators(width.degree, edit rng)
  check_against_plain(width.degree, moves, rng.below(130) + 1, rng.below(30) + 1)
}

test "the limit can fall on any element" {
  moves = [model.rotation(4, 0, 2), model.rotation(4, 0, 4), model.rotation(4, 1, 4)]
  check_against_plain(4, moves, each(1..26), each(1, 6, 24))
}

test "marks of each width" {
  var rng = random.new(1)
  moves = List.filled_by(each(1, 3, 4, 15, 16, 255, 256, 1000), _ => model.shuffled(5, edit rng))
  check_against_plain(5, moves, each(97, 120), 24)
}

test "the last move may have the highest mark" {
  moves = List.filled(max_moves - 1, model.rotation(3, 0, 2)) + [model.rotation(3, 0, 3)]
  check_against_plain(3, moves, each(5, 6), 6)
}

test "parts of several blocks" {
  check_against_plain(6, [model.rotation(6, 0, 2), model.rotation(6, 0, 6)], each(333, 720), 2)
}

test "wherever memory runs out, the table has the nearest elements" (seed: u32) {
  var rng = random.new(seed)
  moves = List.filled_by(rng.below(4) + 1, _ => model.shuffled(6, edit rng))
  group = settled_chain(6, moves)
  tables = Blocks(group, blocks.split_for(group, rng.below(130) + 1))
  order = group.size_fixing(0)
  memory = fixed_bytes(group, tables.split, moves.size)
    + (rng.below(2 * moves.size) + 3) * empty_sheet_bytes(tables.count)
    + rng.below(4 * order)
  var ranked = Ranked(tables, moves.map(move => narrow(move)), 720, memory)
  did_fit = ranked.fill().is_complete
  check_contents(ranked, did_fit, moves, PlainSearch(6, moves, ranked.size))
  expect did_fit or memory < memory_for(group, tables.split, moves.size, order)
}

test "a move's new elements are counted just as they're then marked" (seed: u32) {
  var rng = random.new(seed)
  moves = List.filled_by(3, _ => model.shuffled(6, edit rng))
  group = settled_chain(6, moves)
  tables = Blocks(group, blocks.split_for(group, rng.below(130) + 1))
  var ranked = Ranked(tables, moves.map(move => narrow(move)), 720, 1 << 30)
  for _ in 0..8 {
    var sources = replace(edit ranked.level, Level {})
    sources.roster.pack()
    for move in 0..3 {
      count = ranked.count_new(sources, move)
      expect ranked.add_packed_sheet(sources, move, move + 1) == count
    }
  }
}

test "the memory for a whole group is enough, even with one move" {
  moves = [model.rotation(6, 0, 6)]
  group = settled_chain(6, moves)
  tables = Blocks(group, 0)
  var ranked = Ranked(tables, moves.map(move => narrow(move)), 6, memory_for(group, 0, 1, 6))
  expect ranked.fill().is_complete
}

// The runtime stops work whose lists take more than its limit, spare room and all.
test "a table and its census stay within their memory" {
  (degree, move_count, max_size, max_block_size) = each(
    (8, 2, 40_320, 2),
    (8, 2, 10_000, 24),
    (8, 16, 40_320, 2),
    (8, 16, 40_319, 6),
    (8, 100, 40_320, 24),
    (8, 255, 30_000, 120),
    (8, 1000, 30_000, 720),
    (9, 3, 362_879, 24),
    (1000, 2, 5000, 720),
  )
  var rng = random.new(1)
  moved = if degree == 9 { 9 } else { 8 }
  var moves: List<model.Images> = [model.rotation(degree, 0, 2), model.rotation(degree, 0, moved)]
  while moves.size < move_count {
    moves.push(model.shuffled(moved, edit rng) + model.identity(degree)[moved..])
  }

  (images, rows) = (moves.map(move => narrow(move)), moves.map(move => pack(move)))
  budget = chain.Budget { elements: 362_880, senders: 50 }
  group = chain.Chain.of(u16(degree), images, chain.identity(u16(moved - 1)), budget)
    else panic("all but one point settle the key")
  split = blocks.split_for(group, max_block_size)

  // The members' products, and one turn's deliveries in a list that may have doubled.
  block_size = group.size_fixing(split)
  scratch = 2 * block_size * (block_size + 2 * min(passes.max_deliveries_per_turn, 64 * move_count))

  // The most has room for a sheet of each move in two levels, and for ties.
  block_count = group.size_fixing(0) / block_size
  least = memory_for(group, split, move_count, 1)
  most = memory_for(group, split, move_count, max_size)
    + 2 * move_count * empty_sheet_bytes(block_count)
    + tie_bytes * block_count
  memory = each(least, least + (most - least) / 4, most)
  counted = tasks.isolated(limits: tasks.Limits { memory: memory + scratch }, () => {
    var ranked = Ranked(Blocks(group, split), images, max_size, memory)
    _ = ranked.fill()
    families.census(ranked, Layout(degree), rows).sum(entry => entry.count)
  })

  expect counted == max_size or (memory < most and counted < max_size)
}
