// The player's simulated hardware.
import ../drivers { Answer, Device, Drivers, Stage }

// They're added to the kernel in this order, so a part's position is its Device.
pub table Part | stage_time: Duration {
  bus          | 1ms
  sound        | 1ms
  flash        | 6ms
  screen       | 4ms
}

pub data Board {
  is_screen_on: Bool = false,
  is_flash_writing: Bool = false,
  time_spent: Duration = 0s,  // In drivers, since the clock last moved
}

pub Board is Drivers {
  fn suspend(edit self, device: Device, stage: Stage) -> Answer {
    part = Part.all[Int(device)]
    match part {
      :sound if stage is not :quiesce => return :skipped  // It plays from its buffer during sleep.
      :screen if not @is_screen_on => return :skipped
      :flash if stage is :power_off and @is_flash_writing => return :refused
      else => {}
    }

    @time_spent += part.stage_time
    :suspended
  }

  // The screen comes back dark, until the next press.
  fn resume(edit self, device: Device, _stage: Stage) {
    part = Part.all[Int(device)]
    if part is :screen { @is_screen_on = false }
    @time_spent += part.stage_time
  }
}
