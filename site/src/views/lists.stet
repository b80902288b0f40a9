// The tabs beside the pictures.
import widgets/tabs
import ../state/desk
import ./corner_groups { CornerGroups }
import ./finding_list { FindingList }
import ./joint_table { JointTable }
import ./tolerance_sliders { ToleranceSliders }

table Topic  | label: Str {
  findings   | "To check"
  joints     | "Joints"
  corners    | "Radii"
  tolerances | "Tolerances"
}

pub view Lists() {
  var topic = Topic.findings

  <section class="panel lists">
    <tabs.Tabs
      id="lists"
      class="tabs"
      aria-label="Lists"
      items={Topic.all}
      selected={@topic}
      on.select={@topic = value}
    >
      view label(tab) {
        {tab.label}
        if tab == :findings { <span class="count">"{desk.findings.size}"</span> }
      }
    </tabs.Tabs>
    <tabs.Panel id="lists" class="page" key={"{@topic.name} {desk.source.title()}"}>
      match @topic {
        :findings => <FindingList/>
        :joints => <JointTable/>
        :corners => <CornerGroups/>
        :tolerances => <ToleranceSliders/>
      }
    </tabs.Panel>
  </section>
}
