// Powers devices down in stages, one driver call at a time, and undoes that in reverse.

import ../drivers { Drivers, Stage }
import ./ids { Device }

// One stage of one device.
pub data Move { device: Device, stage: Stage }

pub type Progress = moved | refused(Device) | finished

pub type Devices {
  names: List<Text> = [],
  stage: Stage = :quiesce,
  left_in_stage: Size = 0,
  pub readonly suspended: List<Move> = [],  // The moves that are still to be undone, oldest first
}
  claim @left_in_stage <= @names.size <= 1 << 32

pub fn Devices.new() -> Devices { Devices {} }

pub fn Devices.add(edit self, name: Str) -> Device {
  @names.push(name)
  Device(@names.size - 1)
}

pub fn Devices.name(self, device: Device) -> Str { @names[Int(device)] }

pub fn Devices.begin_suspending(edit self) {
  @stage = :quiesce
  @left_in_stage = @names.size
}

// Asks the next driver to suspend. In each stage the newest device goes first, since it may depend
// on an older one, such as its bus.
pub fn Devices.suspend_next(edit self) -> Progress {
  if @left_in_stage == 0 {
    if @names.is_empty() { return :finished }
    @stage = stage_after(@stage) else return :finished
    @left_in_stage = @names.size
  }

  @left_in_stage -= 1
  device = Device(@left_in_stage)
  match Drivers.suspend(device, @stage) {
    :suspended => @suspended.push(Move { device, stage: @stage })
    :skipped => {}
    :refused => return :refused(device)
  }

  :moved
}

// Undoes the latest move, or returns false if there's none left.
pub fn Devices.resume_next(edit self) -> Bool {
  move = @suspended.pop() else return false
  Drivers.resume(move.device, move.stage)
  true
}

table stage_after(stage: Stage) -> Stage? {
  :quiesce    => :save_state
  :save_state => :power_off
  :power_off  => none
}

pub spec fn Devices.has(self, device: Device) -> Bool { Int(device) < @names.size }

// The move's driver has been called since `begin_suspending`, whatever it answered.
pub spec fn Devices.has_asked(self, move: Move) -> Bool {
  @has(move.device)
    and (Int(move.stage) < Int(@stage)
      or (move.stage == @stage and Int(move.device) >= @left_in_stage))
}

// The driver calls that a whole descent takes, and those that are left of this one.
pub spec fn Devices.all_moves(self) -> Int { 3 * @names.size }

pub spec fn Devices.moves_left(self) -> Int {
  @left_in_stage + match @stage {
    :quiesce => 2 * @names.size
    :save_state => @names.size
    :power_off => 0
  }
}
