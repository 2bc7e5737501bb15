// Drivers that always suspend and take no time, for the benchmark and for tests.
import ../drivers { Answer, Device, Drivers, Stage }

pub data WillingDrivers {}

pub WillingDrivers is Drivers {
  fn suspend(self, _device: Device, _stage: Stage) -> Answer { :suspended }

  fn resume(self, _device: Device, _stage: Stage) {}
}
