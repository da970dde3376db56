// The words that the player's remarks are put into. They're only for color: the robot goes by the
// kind of remark.
import ./remark { Remark }

const good_news: List<Text> = [
  "I found a coin in my winter coat.",
  "The lemon tree has made a lemon.",
  "My library fine has been forgiven.",
  "The cat came back, and brought a friend.",
  "Tomorrow's meeting is canceled.",
  "The dentist says I'm a joy to work on.",
  "Every sock came out of the wash.",
]

const bad_news: List<Text> = [
  "My toast landed jam side down.",
  "A goose has taken my parking space.",
  "The jigsaw is one piece short.",
  "I waved back, and it wasn't at me.",
  "My sourdough starter has stopped.",
  "I replied to all.",
  "The plastic fern has died.",
]

const jokes: List<Text> = [
  "I'd tell you a roof joke, but it's over your head.",
  "Why was the robot late? It had a hard drive.",
  "I said her eyebrows were too high. She looked surprised.",
  "I sold my vacuum. It was only gathering dust.",
  "What's a robot's favorite snack? Nuts, mostly.",
  "I bought a broken drum. You can't beat it.",
  "My ladder's a stepladder. I never knew my real one.",
]

pub fn wording(remark: Remark, line: Size) -> Str {
  choices = match remark {
    :good => good_news
    :bad => bad_news
    :joke => jokes
  }

  choices[line % choices.size]
}
