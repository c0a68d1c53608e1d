// All that the manager supplies.
import ./network { Network }
import ./units { Elevation, Liters }

pub data Reservoir { name: Text, elevation: Elevation, capacity: Liters, start: Liters }
  where start <= capacity

pub data Plan { reservoir: Reservoir, network: Network }
