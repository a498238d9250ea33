import punctuate { american, british, comma, quote, quoted_title, render, sentence, text }

fn main() {
  said = quote([sentence([text("I read"), quoted_title("Who Goes There?")])])
  line = sentence([text("she said"), comma, said])
  Console.print(render(line, american).text())
  Console.print(render(line, british).text())
}
