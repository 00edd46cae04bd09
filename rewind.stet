// Lets a simulated machine step backward.

pub module

import ./memory

pub type Memory = memory.Memory
