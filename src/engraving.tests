// Helpers that send a job from a test's fake disk to /sent, and read what's come back to /back.
import io
import ./baseline { Baseline }
import ./changes { Changes }
import ./drive { put }
import ./licensing { Policy }
import ./plan { Plan }
import ./planning { plan_of }
import ./return_plan { ReturnPlan }
import ./returned { Returned }
import ./saving
import ./search { SearchOrder }

pub data Job {
  scores: List<Text> = ["/office/job/score.ly"],
  order: SearchOrder = SearchOrder { folders: ["/office/house"], font_folders: ["/type"] },
  policy: Policy = Policy { restrict: ["Minion"] },
}

pub fn Job.plan(self) -> Plan { plan_of(@scores, @order, @policy) }

pub fn Job.send(self) {
  for folder in ["/office/house", "/type"] { put("{folder}/unused.txt", "") }
  saving.save(@plan(), "/sent")
  io.make_folders("/back")
}

pub fn Job.changes(self) -> Changes {
  plan = @plan()
  var returned = Returned.read("/back", "/sent", @order.relative_includes)
  returned.add_font_places(plan)
  changes.find(plan, returned)
}

pub fn Job.plan_return(self) -> ReturnPlan {
  plan = @plan()
  ReturnPlan(Baseline(plan, @scores, @order), @changes())
}

// Sends a job that has one score.
pub fn send(score: Str) -> Job {
  put("/office/job/score.ly", score)
  job = Job {}
  job.send()
  job
}
