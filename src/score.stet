// What becomes of each throw, and the totals of that for a whole show. The score only counts, and
// nothing that happens in a show depends on it.
import ./balls { Airborne, Ball }
import ./drops { Cause, Drop }
import ./pattern { Beat, Cup }
import ./units { Microns, Micros }

// `off_plan` is how far from the catching point the ball came down.
pub data Catch {
  airborne: Airborne,
  time: Micros,
  cup: Cup,
  off_plan: Microns,
  off_center: Microns,
}

pub data PutBack { ball: Ball, beat: Beat, time: Micros }

pub type Outcome = caught(Catch) | dropped(Drop) | put_back(PutBack)

pub data Score {
  throws: Size = 0,
  catches: Size = 0,
  saves: Size = 0,  // Catches that a cup waiting at the catching point would have missed.
  worst_off_plan: Microns = 0,
  worst_off_center: Microns = 0,
  total_off_center: Microns = 0,
  drops: Size = 0,  // Every drop, whether or not its ball has been put back.
  drops_by_cause: [Size; Cause.all.size] = [0; Cause.all.size],
  last_cause: Cause? = none,
  put_back: Size = 0,
}

pub fn Score.add_catch(edit self, caught: Catch, catch_radius: Microns) {
  @catches += 1
  @saves += Int(caught.off_plan > catch_radius)
  @worst_off_plan = max(@worst_off_plan, caught.off_plan)
  @worst_off_center = max(@worst_off_center, caught.off_center)
  @total_off_center += caught.off_center
}

pub fn Score.add_drop(edit self, cause: Cause) {
  @drops += 1
  @drops_by_cause[Int(cause)] += 1
  @last_cause = cause
}
