// What several modules' tests share.
import ./plan { Plan }

pub const plan_text = """
  apprentice Anna: 5.10.2026 to 31.7.2029
  closed: 24.12.2026 to 1.1.2027
  skill Joints, 10 h: zinken, gezinkt, zapfen
  skill Surfaces, 20 h: lack, geschliffen, "öl"
  skill Fitting, 5 h: montier
  school: berufsschule
  leave: urlaub, "krank"
  """

pub fn sample_plan() -> Plan {
  plan.parse(plan_text) catch _ { panic("the sample plan is valid") }
}
