// An outline whose sections inherit a color, add up their words and number themselves.
import treeflow { Change, Input, Inputs, Node, Tree }

data Section { title: Text, words: Int = 0, color: Text? = none }

type Attribute = color | words | number

// Attributes of different types share one variant.
type Value = text(Text) | count(Int)

type Outline = Tree<Attribute, Section, Value>

Value is Shown {
  fn text(self) -> Text {
    match self {
      :text(text) => text
      :count(count) => "{count}"
    }
  }
}

fn Value.to_count(self) -> Int {
  :count(count) = self else panic("this attribute is a count")
  count
}

fn inputs_of(attribute: Attribute) -> List<Input<Attribute>> {
  match attribute {
    :color => [:data, :parent(:color)]
    :words => [:data, :children(:words)]
    :number => [:previous(:number)]
  }
}

fn evaluate(attribute: Attribute, inputs: Inputs<Attribute, Section, Value>) -> Value {
  match attribute {
    :color => match inputs.data().color {
      some(color) => :text(color)
      none => inputs.parent(:color) else :text("black")
    }
    :words => :count(inputs.data().words + inputs.children(:words).sum(words => words.to_count()))
    :number => :count((inputs.previous(:number)?.to_count() else 0) + 1)
  }
}

fn print_sections(outline: Outline, node: Node, indent: Str) {
  for child in outline.children(node) {
    heading = "{outline.get(child, :number)}. {outline.data(child).title}"
    details = "{outline.get(child, :words)} words, {outline.get(child, :color)}"
    Console.print("{indent}{heading} ({details})")

    // allow(may-not-terminate): each call goes one level down the outline.
    print_sections(outline, child, "{indent}   ")
  }
}

fn print_refresh(edit outline: Outline) {
  changes = outline.refresh(evaluate)
  for Change { node, attribute, before, after } in changes {
    was = before.map(value => "was {value}") else "new"
    Console.print("  {outline.data(node).title}: {attribute} is {after} ({was})")
  }
}

fn main() {
  var outline = Outline.new(Attribute.all, inputs_of, Section { title: "Guide" })
  birds = outline.insert(:last_in(outline.root()), Section { title: "Birds", color: "blue" })
  bats = outline.insert(:last_in(birds), Section { title: "Bats", words: 200 })
  owls = outline.insert(:after(bats), Section { title: "Owls", words: 300 })
  _ = outline.insert(:last_in(bats), Section { title: "Roosts", words: 50 })
  mammals = outline.insert(:after(birds), Section { title: "Mammals", color: "brown" })
  _ = outline.refresh(evaluate)
  print_sections(outline, outline.root(), "")

  Console.print("Owls grows:")
  outline.set(owls, Section { ..outline.data(owls), words: 400 })
  print_refresh(edit outline)

  Console.print("Bats moves to Mammals:")
  outline.move(bats, :first_in(mammals))
  print_refresh(edit outline)
}
