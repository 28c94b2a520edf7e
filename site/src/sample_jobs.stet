// The made-up backlog of a made-up wind farm.
import ./job { Job }
import ./limits { Activity }
import ./plan { Length, Stage }

fn unbroken(name: Str, activity: Activity, length: Length) -> Stage {
  Stage { name, activity, length }
}

fn pausable(name: Str, activity: Activity, length: Length) -> Stage {
  Stage { name, activity, length, can_pause: true }
}

pub const sample_jobs: List<Job> = [
  Job {
    id: 1,
    title: "Swap the pitch motor",
    turbine: "B07",
    miles: 22,
    percent_lost: 100,
    hands: 3,
    skills: [:mechanical, :rigging],
    work: [
      unbroken("Hoist the new motor", :lifting, 4),
      pausable("Change the motor", :inside, 12),
      unbroken("Lower the old motor", :lifting, 3),
    ],
  },
  Job {
    id: 2,
    title: "Reset the tripped converter",
    turbine: "A03",
    miles: 17,
    percent_lost: 70,
    hands: 2,
    skills: [:electrical],
    work: [
      pausable("Find the fault", :inside, 5),
      unbroken("Test under load", :inside, 3),
    ],
  },
  Job {
    id: 3,
    title: "Replace the generator bearing",
    turbine: "D11",
    miles: 29,
    percent_lost: 90,
    hands: 4,
    skills: [:mechanical, :rigging],
    work: [
      unbroken("Hoist the bearing", :lifting, 6),
      unbroken("Pull and press the bearing", :inside, 18),
      pausable("Align the shaft", :inside, 6),
      unbroken("Lower the tools", :lifting, 3),
    ],
  },
  Job {
    id: 4,
    title: "Mend the hydraulic leak",
    turbine: "C02",
    miles: 24,
    percent_lost: 55,
    hands: 2,
    skills: [:hydraulics],
    work: [
      unbroken("Hoist oil and hoses", :lifting, 2),
      pausable("Replace the hose", :inside, 7),
      unbroken("Bleed and pressurize", :inside, 4),
    ],
  },
  Job {
    id: 5,
    title: "Remake the cable joint",
    turbine: "E05",
    miles: 33,
    percent_lost: 100,
    hands: 3,
    skills: [:high_voltage, :electrical],
    work: [
      pausable("Isolate and earth", :inside, 3),
      unbroken("Make the joint", :inside, 11),
      pausable("Test and energize", :inside, 3),
    ],
  },
  Job {
    id: 6,
    title: "Patch the eroded blade",
    turbine: "A09",
    miles: 19,
    percent_lost: 18,
    hands: 3,
    skills: [:rope_access],
    work: [
      pausable("Rig the ropes", :outside, 3),
      unbroken("Laminate and cure", :outside, 9),
      pausable("Take down the ropes", :outside, 2),
    ],
  },
  Job {
    id: 7,
    title: "Change the gearbox oil",
    turbine: "C08",
    miles: 26,
    percent_lost: 35,
    hands: 3,
    skills: [:mechanical],
    work: [
      unbroken("Hoist the oil drums", :lifting, 3),
      pausable("Drain and flush", :inside, 10),
      pausable("Refill", :inside, 5),
      unbroken("Lower the waste oil", :lifting, 3),
    ],
  },
  Job {
    id: 8,
    title: "Replace the wind vane",
    turbine: "B01",
    miles: 20,
    percent_lost: 12,
    hands: 2,
    skills: [:electrical],
    work: [
      unbroken("Fit the vane on the roof", :outside, 3),
      pausable("Calibrate the yaw", :inside, 3),
    ],
  },
  Job {
    id: 9,
    title: "Renew the yaw brake pads",
    turbine: "D04",
    miles: 27,
    percent_lost: 40,
    hands: 2,
    skills: [:mechanical, :hydraulics],
    work: [
      unbroken("Hoist the pads", :lifting, 2),
      pausable("Change the pads", :inside, 19),
      unbroken("Test the brakes", :inside, 2),
    ],
  },
  Job {
    id: 10,
    title: "Clean the slip ring",
    turbine: "A12",
    miles: 18,
    percent_lost: 25,
    hands: 2,
    skills: [:electrical],
    work: [pausable("Clean and change the brushes", :inside, 6)],
  },
  Job {
    id: 11,
    title: "Swap the cooling pump",
    turbine: "E10",
    miles: 36,
    percent_lost: 45,
    hands: 3,
    skills: [:mechanical, :rigging],
    work: [
      unbroken("Hoist the pump", :lifting, 3),
      pausable("Change the pump", :inside, 12),
      unbroken("Lower the old pump", :lifting, 2),
    ],
  },
  Job {
    id: 12,
    title: "Mend the lightning strike",
    turbine: "C13",
    miles: 28,
    percent_lost: 60,
    hands: 3,
    skills: [:rope_access],
    work: [
      pausable("Rig the ropes", :outside, 3),
      unbroken("Grind out and laminate", :outside, 16),
      pausable("Take down the ropes", :outside, 2),
    ],
  },
]
