// Facts about evenly spaced rays.
part of wedge

pub proof fn rays_are_in_order(fan: Fan, position: Int, later: Int) {
  claim (position <= later) == (fan.direction(position) <= fan.direction(later))
}
