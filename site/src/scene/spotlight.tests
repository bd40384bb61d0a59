import vectors { vec2 }

test "wherever the sheep is, her caption is off the signs and off her" {
  for across in 0..=270 {
    for down in 0..=150 {
      near = vec2(F64(across), F64(down)) / 10
      (x, y) = caption_place(near)

      // This is the room that a caption needs. It's written out so that a shrunken box fails here.
      expect not touches_a_sign(x - 420, y - 56, x + 420, y + 20)
      expect (y - cm(near.y)).abs() >= 150
    }
  }
}
