import random
import ./fixtures { Width, pack }
import ./model

test "a product's key hashes the same whether or not it's made" (width: Width, seed: u32) {
  var rng = random.new(seed)
  layout = Layout(width.degree)
  moves = List.filled_by(rng.below(20) + 1, _ => pack(model.shuffled(width.degree, edit rng)))
  var key = KeyPoints(layout, moves)
  for point in model.shuffled(width.degree, edit rng).first_items(9) { key.add(point) }
  row = pack(model.shuffled(width.degree, edit rng))
  for at, move in moves {
    expected = key.hash(layout.product(row, move))
    expect key.product_hashes<1>(row, u32(at / 8))[0][at % 8] == expected
    expect key.product_hashes<2>(row, u32(at / 16 * 2))[at / 8 % 2][at % 8] == expected
  }
}
