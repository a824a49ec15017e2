import offsets { Anchor, DisjointSets, Fact, Offset, Parity }

test "a refused relation prints its chain" {
  var sets = DisjointSets<Text, Offset>()
  sets.relate("a", "b", Offset(5))
  sets.relate("c", "b", Offset(2))
  expect sets.relate("a", "c", Offset(4)) fails contradiction and "{contradiction}" == """
    can't accept that a to c is +4:
    a to c is +3, because
      #0: a to b is +5
      #1: c to b is +2, so b to c is -2
    """
}

test "a statement that contradicts itself says so" {
  var sets = DisjointSets<Text, Offset>()
  expect sets.relate("a", "a", Offset(1)) fails contradiction and "{contradiction}" == """
    can't accept that a to a is +1:
    a to a is +0, because they're the same key
    """
}

test "a refusal over values prints the anchors" {
  var sets = DisjointSets<Text, Parity>()
  sets.anchor("a", true)
  sets.relate("a", "b", :opposite)
  sets.anchor("c", true)
  expect sets.relate("b", "c", :same) fails contradiction and "{contradiction}" == """
    can't accept that b to c is same:
    b is false, because
      #0: a is true
      #1: a to b is opposite
    c is true, because
      #2: c is true
    """
  expect sets.anchor("c", false) fails contradiction and "{contradiction}" == """
    can't accept that c is false:
    c is true, because
      #2: c is true
    """
}

test "a withdrawal that fails prints its number and why" {
  var sets = DisjointSets<Text, Parity>()
  sets.anchor("a", true)
  sets.withdraw(0)
  expect sets.withdraw(0) fails error and "{error}" == "can't withdraw #0: it's already withdrawn"
  expect sets.withdraw(1) fails error
    and "{error}" == "can't withdraw #1: that number hasn't been given out"
}

test "a replacement that fails prints as a withdrawal or a refusal does" {
  var sets = DisjointSets<Text, Parity>()
  sets.anchor("a", true)
  sets.anchor("b", true)
  fact: Fact<Text, Parity> = :anchor(Anchor { key: "b", value: false })
  expect sets.replace(2, fact) fails error
    and "{error}" == "can't withdraw #2: that number hasn't been given out"
  expect sets.replace(0, fact) fails error and "{error}" == """
    can't accept that b is false:
    b is true, because
      #1: b is true
    """
  sets.withdraw(0)
  expect sets.replace(0, fact) fails error
    and "{error}" == "can't withdraw #0: it's already withdrawn"
}
