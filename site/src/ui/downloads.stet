import browser
import ./state

// Downloads a file about this season, whose name goes in front, as in "2027A-nights.csv".
pub fn offer(name: Str, contents: Text) {
  Files.download(File([contents], "{state.plan.season.name()}-{name}"))
}
