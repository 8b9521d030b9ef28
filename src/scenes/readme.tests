import server/scenarios
import ../main { scrap, with_book }

const readme: Str = embed "../../README.md"

test "the example in README.md runs as it's shown" with scenarios {
  shown = readme.lines().filter_map(line => line.strip_prefix("    "))
  with_book([], () => {
    var session = List<Text>()
    for command in shown.filter_map(line => line.strip_prefix("$ scrap ")) {
      session.push("$ scrap {command}\n{scrap(command)}")
    }

    expect not session.is_empty() and session.join("\n") == shown.join("\n")
  })
}
