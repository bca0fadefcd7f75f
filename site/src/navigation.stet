import ./notebook

pub table Screen | label: Str {
  setup          | "Set up"
  sample         | "Sample"
}

pub var screen = where_work_stopped()

fn where_work_stopped() -> Screen {
  if notebook.notes.storm.readings.is_empty() { :setup } else { :sample }
}

pub fn go_to(next: Screen) {
  @screen = next
  Window.scroll_to("top")
}
