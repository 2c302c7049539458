// The shape of each kind of edge, for a coin whose radius is 1.
import math { pi, tau }
import ../rules/currency { Edge }
import ../rules/plane { Point, toward }

// This is a multiple of 7 and of 12, so that every facet and scallop ends on a corner.
const corner_count = 84

const outlines: List<List<Point>> = Edge.all.map(edge => points_round(edge, corner_count))
const bump_places: List<List<Point>> = Edge.all.map(edge => points_round(edge, edge.bumps))

pub fn outline(edge: Edge) -> [Point] { outlines[Int(edge)] }
pub fn bumps(edge: Edge) -> [Point] { bump_places[Int(edge)] }

fn points_round(edge: Edge, count: Size) -> List<Point> {
  List.filled_by(count, i => {
    share = F64(i) / F64(count)
    toward(tau * share - pi / 2.0) * reach(edge, share)
  })
}

// How far the edge is from the center, at this share of the way round.
fn reach(edge: Edge, share: F64) -> F64 {
  arch = (pi * share * F64(edge.bumps)).sin().abs()
  match edge {
    :faceted => 1.0 - 0.06 * arch
    :scalloped => 0.91 + 0.09 * arch
    :smooth | :reeded | :milled => 1.0
  }
}
