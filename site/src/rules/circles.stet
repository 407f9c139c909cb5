// Circular preferences, such as cost over speed over quality over cost.
import ./answers { Answer, Count, Pair, are_compared }

// Each of these matters at least as much as the next, and `third` as much as `first`. A circle is
// always told from its earliest priority, so there's only one way to write it.
pub data Circle { first: Size, second: Size, third: Size }
  where first < second and first < third and second != third

pub fn Circle.corners(self) -> List<Size> { [@first, @second, @third] }

// The three pairs in order. In each, the left priority matters at least as much as the right.
pub fn Circle.sides(self) -> List<Pair> {
  [
    Pair { left: @first, right: @second },
    Pair { left: @second, right: @third },
    Pair { left: @third, right: @first },
  ]
}

pub fn Circle.has(self, answer: Answer) -> Bool {
  claim result == (@corners().has(answer.heavier) and @corners().has(answer.lighter))

  @sides().any(side => answer.is_about(side))
}

spec fn is_over(answers: [Answer], a: Int, b: Int) -> Bool {
  any answer in answers {
    answer.times > 1 and answer.heavier == a and answer.lighter == b
  }
}

spec fn is_level(answers: [Answer], a: Int, b: Int) -> Bool {
  any answer in answers {
    answer.times == 1 and a != b and answer.mentions(a) and answer.mentions(b)
  }
}

// No ranking can satisfy these three answers. A level answer counts, since a over b contradicts
// both of them being level with c.
spec fn is_circular(answers: [Answer], a: Int, b: Int, c: Int) -> Bool {
  (is_over(answers, a, b) or is_level(answers, a, b))
    and (is_over(answers, b, c) or is_level(answers, b, c))
    and (is_over(answers, c, a) or is_level(answers, c, a))
    and (is_over(answers, a, b) or is_over(answers, b, c) or is_over(answers, c, a))
}

spec fn is_listed(found: [Circle], a: Int, b: Int, c: Int) -> Bool {
  any circle in found {
    circle.first == a and circle.second == b and circle.third == c
  }
}

pub spec fn is_answered(circle: Circle, answers: [Answer]) -> Bool {
  are_compared(circle.first, circle.second, answers)
    and are_compared(circle.second, circle.third, answers)
    and are_compared(circle.third, circle.first, answers)
}

pub fn find(count: Count, answers: [Answer]) -> List<Circle> {
  claim never panics
  claim terminates

  // Every circle is reported, starting from one of its three corners.
  claim every a in 0..count {
    every b in 0..count {
      every c in 0..count {
        if is_circular(answers, a, b, c) {
          is_listed(result, a, b, c) or is_listed(result, b, c, a) or is_listed(result, c, a, b)
        }
      }
    }
  }

  // Nobody is told of a contradiction that they didn't make.
  claim every circle in result {
    is_circular(answers, circle.first, circle.second, circle.third)
  }

  // So each two of its corners have an answer.
  claim every circle in result { is_answered(circle, answers) }

  claim every circle in result { circle.second < count and circle.third < count }

  // No circle is listed twice, so counting them is fair.
  claim every later in 0..result.size {
    every earlier in 0..later { result[earlier] != result[later] }
  }

  var found = List<Circle>()
  for first in 0..count {
    invariant all_come_before(found, first, 0, 0)

    for second in first + 1..count {
      invariant all_come_before(found, first, second, 0)

      for third in first + 1..count {
        invariant all_come_before(found, first, second, third)

        if goes_round(answers, first, second, third) { found.push(Circle { first, second, third }) }
      }
    }
  }

  found
}

pub spec fn have_same_tilts(a: [Answer], b: [Answer]) -> Bool {
  a.size == b.size and (every at in 0..a.size { a[at].unconfirmed() == b[at].unconfirmed() })
}

// Standing by an answer neither hides a circle nor makes one.
pub proof fn follow_from_tilts(count: Count, a: [Answer], b: [Answer]) {
  require have_same_tilts(a, b)
  claim every circle in find(count, a) { find(count, b).has(circle) }

  prove every circle in find(count, a) { is_circular(b, circle.first, circle.second, circle.third) }
}

spec fn all_come_before(found: [Circle], a: Int, b: Int, c: Int) -> Bool {
  every circle in found {
    circle.first < a
      or (circle.first == a and (circle.second < b or (circle.second == b and circle.third < c)))
  }
}

fn goes_round(answers: [Answer], a: Size, b: Size, c: Size) -> Bool {
  claim result == is_circular(answers, a, b, c)
  claim if result { a != b and b != c and c != a }

  holds_its_own(answers, a, b)
    and holds_its_own(answers, b, c)
    and holds_its_own(answers, c, a)
    and (wins(answers, a, b) or wins(answers, b, c) or wins(answers, c, a))
}

fn wins(answers: [Answer], a: Size, b: Size) -> Bool {
  answers.any(it => it.heavier == a and it.lighter == b and it.times > 1)
}

fn holds_its_own(answers: [Answer], a: Size, b: Size) -> Bool {
  answers.any(it => it.heavier == a and it.lighter == b)
    or answers.any(it => it.heavier == b and it.lighter == a and it.times == 1)
}
