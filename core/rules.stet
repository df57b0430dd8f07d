// What a walk needs to know as it computes an attribute, laid out to be read quickly.

import ./schema { Schema, reads_at }
import ./stages { Effects }

pub type Rule<Attribute: Key + Copy + Owned> {
  pub readonly attribute: Attribute,
  pub readonly number: Size,
  pub readonly reads_data: Bool,
  pub readonly own: Declared<Attribute>,
  pub readonly parent: Declared<Attribute>,
  pub readonly previous: Declared<Attribute>,
  pub readonly children: Declared<Attribute>,
  pub readonly effects: Effects,
}

// Returns a rule for each of a schema's steps that computes an attribute.
pub fn rules_of<Attribute: Key + Copy + Owned>(
  schema: Schema<Attribute>,
) -> List<Rule<Attribute>?> {
  claim are_rules_of(result, schema)

  schema.stages.steps.map(step => {
    :compute(number) = step else return none
    reads = schema.reads[number]
    some(Rule {
      attribute: schema.attributes[number],
      number,
      reads_data: schema.data_readers.has(number),
      own: Declared.new(schema.attributes, reads.own),
      parent: Declared.new(schema.attributes, reads.parent),
      previous: Declared.new(schema.attributes, reads.previous),
      children: Declared.new(schema.attributes, reads.children),
      effects: schema.stages.effects(number, schema.readers[number]),
    })
  })
}

// The attributes that a rule may read of one neighbor, with their numbers. There are seldom more
// than two, so those are found without a loop.
pub type Declared<Attribute: Key + Copy + Owned> {
  first: (Attribute, Size),
  second: (Attribute, Size),
  others: List<(Attribute, Size)>,
}

// This is past the end of the values, whatever the row.
pub const undeclared: Size = 1 << 56

fn Declared.new(attributes: [Attribute], numbers: [Size]) -> Declared<Attribute> {
  claim result.allows_only(attributes, numbers)

  Declared {
    first: entry_at(attributes, numbers, 0),
    second: entry_at(attributes, numbers, 1),
    others: List.filled_by(max(numbers.size - 2, 0), i => entry_at(attributes, numbers, i + 2)),
  }
}

fn entry_at<Attribute: Copy>(
  attributes: [Attribute],
  numbers: [Size],
  position: Int,
) -> (Attribute, Size) {
  number = numbers.get(position) else return (attributes[0], undeclared)
  (attributes[number], number)
}

// Returns an attribute's number, or `undeclared`.
pub inline fn Declared.number(self, attribute: Attribute) -> Size {
  if @first.0 == attribute { return @first.1 }
  if @second.0 == attribute { return @second.1 }
  @other_number(attribute)
}

fn Declared.other_number(self, attribute: Attribute) -> Size {
  @others.first_where(other => other.0 == attribute)?.1 else undeclared
}

pub spec fn are_rules_of<Attribute: Key + Copy + Owned>(
  rules: [Rule<Attribute>?],
  schema: Schema<Attribute>,
) -> Bool {
  rules.size == schema.stages.steps.size and every position, step in schema.stages.steps {
    if step is :compute(number) {
      rules[position] is some(rule) and rule.number == number and rule.follows(schema)
    } else {
      rules[position] is none
    }
  }
}

// A rule lets an evaluator read all that its attribute declared, and nothing else. Its effects
// reach all that read the attribute, and nothing else.
pub spec fn Rule.follows(self, schema: Schema<Attribute>) -> Bool {
  schema.attributes.get(@number) == @attribute
    and @reads_data == schema.data_readers.has(@number)
    and schema.reads.get(@number) is some(reads)
    and @own.allows_only(schema.attributes, reads.own)
    and @parent.allows_only(schema.attributes, reads.parent)
    and @previous.allows_only(schema.attributes, reads.previous)
    and @children.allows_only(schema.attributes, reads.children)
    and schema.stages.reaches_just(@number, @effects, reads_at(schema.readers, @number))
}

// Each of these numbers is found by its attribute, and any other attribute is `undeclared`.
pub spec fn Declared.allows_only(self, attributes: [Attribute], numbers: [Size]) -> Bool {
  every attribute: Attribute {
    if any number in numbers { attributes.get(number) == attribute } {
      numbers.has(@number(attribute)) and attributes.get(@number(attribute)) == attribute
    } else {
      @number(attribute) == undeclared
    }
  }
}

pub proof fn finds_what_it_reads<Attribute: Key + Copy + Owned>(
  rule: Rule<Attribute>,
  schema: Schema<Attribute>,
  attribute: Attribute,
) {
  spec reads = reads_at(schema.reads, rule.number)

  require rule.follows(schema)

  claim rule.own.finds(schema, reads.own, attribute),
    rule.parent.finds(schema, reads.parent, attribute)
  claim rule.previous.finds(schema, reads.previous, attribute),
    rule.children.finds(schema, reads.children, attribute)
}

pub spec fn Declared.finds(
  self,
  schema: Schema<Attribute>,
  numbers: [Size],
  attribute: Attribute,
) -> Bool {
  number = @number(attribute)
  number == undeclared
    or (number < schema.attributes.size
      and schema.number_of(attribute) == number
      and numbers.has(number))
}
