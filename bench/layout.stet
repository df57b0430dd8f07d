// Times an editor's layout of a long document, with a refresh after each edit. Its argument is the
// number of chapters, and the edits are in proportion. It prints a digest of all the changes that
// it reads, which doesn't depend on their order.
//
// With a second argument, `tall`, every keystroke changes a height, and not just one in a line.

import random
import treeflow { Input, Inputs, Node, Tree }

const sections_per_chapter = 20
const paragraphs_per_section = 100
const runs_per_paragraph = 4

// A font, a color or a width of 0 is inherited. Only a run has letters.
data Block { font: Int = 0, color: Int = 0, width: Int = 0, letters: Int = 0 }

type Attribute = font | color | width | height | words | offset | number
type Layout = Tree<Attribute, Block, Int>

fn inputs_of(attribute: Attribute) -> List<Input<Attribute>> {
  match attribute {
    :font => [:data, :parent(:font)]
    :color => [:data, :parent(:color)]
    :width => [:data, :parent(:width)]
    :height => [:data, :own(:font), :own(:width), :children(:height)]
    :words => [:data, :children(:words)]
    :offset => [:previous(:offset), :previous(:height)]
    :number => [:previous(:number)]
  }
}

fn evaluate(attribute: Attribute, inputs: Inputs<Attribute, Block, Int>) -> Int {
  match attribute {
    :font => if inputs.data().font > 0 { inputs.data().font } else { inputs.parent(:font) else 12 }
    :color => if inputs.data().color > 0 {
      inputs.data().color
    } else {
      inputs.parent(:color) else 0
    }
    :width => if inputs.data().width > 0 {
      inputs.data().width
    } else {
      (inputs.parent(:width) else 800) - 10
    }
    :height => {
      font = inputs.own(:font)
      lines = (inputs.data().letters * font).ceil_div(inputs.own(:width))
      lines * font + inputs.children(:height).sum()
    }
    :words => inputs.data().letters / 6 + inputs.children(:words).sum()
    :offset => (inputs.previous(:offset) else 0) + (inputs.previous(:height) else 0)
    :number => (inputs.previous(:number) else 0) + 1
  }
}

data Paragraph { node: Node, runs: [Node; runs_per_paragraph] }

type Editor {
  layout: Layout,
  rng: random.Rng,
  letters_per_key: Int,
  sections: List<Node> = [],
  paragraphs: List<Paragraph> = [],
  change_count: Int = 0,
  digest: Int = 0,
}

fn Editor.new(chapters: Int, letters_per_key: Int) -> Editor {
  layout = Layout.new(Attribute.all, inputs_of, Block { width: 800 })
  var editor = Editor { layout, rng: random.new(1), letters_per_key }
  for color in 0..chapters {
    chapter = editor.layout.insert(:last_in(editor.layout.root()), Block { color })
    for _ in 0..sections_per_chapter {
      section = editor.layout.insert(:last_in(chapter), Block {})
      editor.sections.push(section)
      for _ in 0..paragraphs_per_section {
        editor.fill_paragraph(editor.layout.insert(:last_in(section), Block {}))
      }
    }
  }

  editor
}

fn Editor.fill_paragraph(edit self, node: Node) {
  var runs = [node; runs_per_paragraph]
  for edit run in runs {
    run = @layout.insert(:last_in(node), Block { letters: @rng.between(20, 200) })
  }

  @paragraphs.push(Paragraph { node, runs })
}

fn Editor.refresh(edit self) {
  changes = @layout.refresh(evaluate)
  @change_count += changes.size
  for change in changes {
    @digest +%= (change.after *% 3 -% (change.before else 0)) *% (Int(change.attribute) + 1)
  }
}

fn Editor.any_paragraph(edit self) -> Paragraph { @paragraphs[@rng.below(@paragraphs.size)] }

type Edit = keystroke | insert | move | remove | font | width

fn Editor.apply(edit self, change: Edit) {
  match change {
    :keystroke => {
      run = @any_paragraph().runs[@rng.below(runs_per_paragraph)]
      block = @layout.data(run)
      @layout.set(run, Block { ..block, letters: block.letters + @letters_per_key })
    }
    :insert => @fill_paragraph(@layout.insert(:after(@any_paragraph().node), Block {}))
    :move => @layout.move(@any_paragraph().node, :before(@any_paragraph().node))
    :remove => @layout.remove(@paragraphs.swap_remove(@rng.below(@paragraphs.size)).node)
    :font => @layout.set(@sections[@rng.below(@sections.size)], Block { font: @rng.between(8, 24) })
    :width => @layout.set(@layout.root(), Block { width: @rng.between(500, 1200) })
  }
}

// With 50 chapters, that's 300,000 keystrokes, 5,000 fonts and 20,000 edits of whole paragraphs.
fn mixed_edits(chapters: Int) -> List<Edit> {
  var edits = List.filled(10, Edit.width)
  edits.grow_by(6000 * chapters, :keystroke)
  edits.grow_by(100 * chapters, :font)
  for i in 0..400 * chapters { edits.push([Edit.insert, :move, :remove][i % 3]) }
  var rng = random.new(2)
  rng.shuffle(edit edits)
  edits
}

fn main() -> u8 {
  args = Env.args()
  chapters = args.first()?.to_int() else 0
  if chapters < 1 {
    Log.line("usage: layout CHAPTERS [tall]")
    return 2
  }

  edits = mixed_edits(chapters)
  started = Clock.monotonic()
  var editor = Editor.new(chapters, if args.size > 1 { 150 } else { 1 })
  built = Clock.monotonic()
  editor.refresh()
  refreshed = Clock.monotonic()
  for change in edits {
    editor.apply(change)
    editor.refresh()
  }

  edited = Clock.monotonic()
  Log.line("build {built - started}, first refresh {refreshed - built}, edits {edited - refreshed}")
  Console.print(
    "{editor.layout.size()} nodes, {editor.change_count} changes, digest {editor.digest}"
  )
  0
}
