import random
import ./conjugates
import ./fixtures { Width, narrow, pack, settled_chain }
import ./model
import ./plain { PlainSearch }
import ./rows { Layout }

fn check_against_plain(degree: Size, moves: [model.Images], capacity: Size, block_size: Size) {
  group = settled_chain(degree, moves)
  split = blocks.split_for(group, block_size)
  var ranked = Ranked(Blocks(group, split), moves.map(move => narrow(move)), capacity)
  var did_fit = true, last_size = 0
  while did_fit and ranked.size > last_size {
    last_size = ranked.size
    did_fit = ranked.add_level()
  }

  expected = PlainSearch(degree, moves, capacity)
  expect did_fit == expected.is_complete and ranked.size == expected.elements.size
  var marked = 0, recipes = List<(Size, List<Size>)>()
  for block in 0..ranked.blocks.count {
    ranked.each_found(block, _ => { marked += 1 })
  }

  for index, element in expected.elements {
    recipe = ranked.first_recipe(narrow(element)) else panic("an element is missing")
    var made = model.identity(degree)
    for move in recipe { made = model.product(made, moves[move]) }
    expect made == element and recipe.size == expected.depths[index]
    recipes.push((recipe.size, recipe))
  }

  expect marked == ranked.size and recipes.is_sorted()
  expect conjugates.census(ranked, Layout(degree), moves.map(move => pack(move)))
    == fixtures.plain_census(expected.elements)
}

test "it finds the plain search's elements, and its recipes sort them" (width: Width, seed: u32) {
  var rng = random.new(seed)
  moves = model.small_generators(width.degree, edit rng)
  check_against_plain(width.degree, moves, rng.below(130) + 1, rng.below(30) + 1)
}

test "the limit can fall on any element" {
  moves = [model.rotation(4, 0, 2), model.rotation(4, 0, 4), model.rotation(4, 1, 4)]
  check_against_plain(4, moves, each(1..26), each(1, 6, 24))
}

test "marks of each width" {
  var rng = random.new(1)
  moves = List.filled_by(each(1, 3, 4, 15, 16, max_moves), _ => model.shuffled(5, edit rng))
  check_against_plain(5, moves, each(97, 120), 24)
}

test "parts of several blocks" {
  check_against_plain(6, [model.rotation(6, 0, 2), model.rotation(6, 0, 6)], each(333, 720), 2)
}
