type Attribute = share | total | weight

fn shares(attribute: Attribute) -> List<Input<Attribute>> {
  match attribute {
    :share => [:own(:weight), :parent(:total)]
    :total => [:children(:weight)]
    :weight => [:data]
  }
}

test "attributes are numbered after what they read, and know their readers" {
  schema = Schema<Attribute>.new(Attribute.all, shares)
  expect schema.attributes == [:weight, :total, :share]
  expect schema.number(:share) == 2 and schema.data_readers == [0]
  expect schema.readers == [Reads { own: [2], children: [1] }, Reads { parent: [2] }, Reads {}]
}

test "an attribute that's listed twice is declared once" {
  expect Schema<Attribute>.new([:weight, :total, :weight], shares).attributes == [:weight, :total]
}

test "an attribute that's read has to be declared" {
  expect Schema<Attribute>.new([:share, :weight], shares) fails :undeclared(:total)
}

test "a circular attribute is named" {
  expect Schema<Text>.new(["name", "size"], _ => [
    :parent("size"),
    :children("size"),
  ]) fails :circular("size")
}

expect "{SchemaError<Attribute>.circular(:total)}" == "the attribute total could depend on itself"
