import ../words

// A headline's figure. It can't wrap, so its style shrinks it to fit, by its length.
pub view Amount(milliliters: Int) {
  text = words.ml(milliliters)

  <p class="amount" style.--length={text.char_count()}>{text}</p>
}
