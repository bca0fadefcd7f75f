type Whole = Int where 1 <= it <= 1 << 62

// Every share on the page and in the file is written by `percent`.
test "only all is 100.0%, only none is 0.0%, and each is near its value" (whole: Whole, lack: u16) {
  part = each(max(0, whole - lack), whole / (1 + Int(lack)))
  (shown, exact) = (percent(part, whole), 100.0 * F64(part) / F64(whole))
  expect (shown == "100.0%") == (part == whole) and (shown == "0.0%") == (part == 0)
  if shown == "over 99.9%" {
    expect exact >= 99.95 - 1e-9
  } else if shown == "under 0.1%" {
    expect exact <= 0.05 + 1e-9
  } else {
    figure = shown.trim_suffix("%").to_float() else panic("any other share is a number")
    expect (figure - exact).abs() <= 0.05 + 1e-9
  }
}
