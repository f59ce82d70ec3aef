// A bore is measured in two directions at both ends. These four sizes are a survey of it.
import ./job { Limits }
import ./length { Length }

pub table Point | label: Str {
  front_0       | "Front 0°"
  front_90      | "Front 90°"
  back_0        | "Back 0°"
  back_90       | "Back 90°"
}

pub data Survey { front_0: Length, front_90: Length, back_0: Length, back_90: Length }

pub fn Survey.at(self, point: Point) -> Length {
  match point {
    :front_0 => @front_0
    :front_90 => @front_90
    :back_0 => @back_0
    :back_90 => @back_90
  }
}

pub fn Survey.largest(self) -> Length {
  claim every point: Point { @at(point) <= result }
  claim any point: Point { @at(point) == result }

  max(max(@front_0, @front_90), max(@back_0, @back_90))
}

pub fn Survey.smallest(self) -> Length {
  claim every point: Point { @at(point) >= result }
  claim any point: Point { @at(point) == result }

  min(min(@front_0, @front_90), min(@back_0, @back_90))
}

// The mean is rounded to a whole count, so that the figures on the record add up.
pub fn Survey.mean(self) -> Length { (@front_0 + @front_90 + @back_0 + @back_90 + 2) / 4 }

pub fn Survey.is_within(self, limits: Limits) -> Bool {
  limits.has(@smallest()) and limits.has(@largest())
}

// Front less back, in whichever direction is worse.
pub fn Survey.taper(self) -> Int {
  claim result == @front_0 - @back_0 or result == @front_90 - @back_90
  claim result.abs() == max((@front_0 - @back_0).abs(), (@front_90 - @back_90).abs())

  @difference(@most_tapered())
}

// 0° less 90°, at whichever end is worse.
pub fn Survey.ovality(self) -> Int {
  claim result == @front_0 - @front_90 or result == @back_0 - @back_90
  claim result.abs() == max((@front_0 - @front_90).abs(), (@back_0 - @back_90).abs())

  @difference(@most_oval())
}

pub fn Survey.most_tapered(self) -> (Point, Point) {
  @worse((:front_0, :back_0), (:front_90, :back_90))
}

pub fn Survey.most_oval(self) -> (Point, Point) {
  @worse((:front_0, :front_90), (:back_0, :back_90))
}

fn Survey.worse(self, first: (Point, Point), second: (Point, Point)) -> (Point, Point) {
  if @difference(second).abs() > @difference(first).abs() { second } else { first }
}

fn Survey.difference(self, pair: (Point, Point)) -> Int { @at(pair.0) - @at(pair.1) }

test "a survey's figures" {
  survey = Survey { front_0: 1012, front_90: 1010, back_0: 1009, back_90: 1004 }
  expect (survey.smallest(), survey.mean(), survey.largest()) == (1004, 1009, 1012)
  expect (survey.taper(), survey.ovality()) == (6, 5)
}

test "errors of opposite sign don't hide each other" {
  twisted = Survey { front_0: 1010, front_90: 1000, back_0: 1000, back_90: 1011 }
  expect (twisted.taper(), twisted.ovality()) == (-11, -11)
}
