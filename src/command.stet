// Reads a line that the player typed.
import printf
import ./remark { Remark, parse_run }

pub type Command = nothing | tell(List<Remark>) | log | help | quit

pub type Mistake = unknown(Text) | usage(Text)

pub fn Mistake.message(self) -> Text {
  match self {
    :unknown(line) => "I don't follow \"{line}\". Say good, bad or joke, or ask for help."
    :usage(form) => "Write it like this: {form}"
  }
}

pub fn Command.parse(line: Str) -> Command {
  // Words get printed back, so they mustn't be able to steer the terminal.
  words = line.words().map(word => printf.replace_control_chars(word))
  first = words.first() else return :nothing
  if parse_run(words) is some(run) { return :tell(run) }

  match first.lower_ascii() {
    "log" => alone(words, :log)
    "help" | "?" => :help
    "quit" | "exit" => alone(words, :quit)
    else => fail Mistake.unknown(words.join(" "))
  }
}

fn alone(words: [Text], take command: Command) -> Command {
  if words.size > 1 { fail Mistake.usage(words[0].lower_ascii()) }
  command
}
