import icons { Icon }
import ../rules/standings { Standing }

// Each standing has a shape as well as a color.
pub view StandingIcon(standing: Standing) {
  <span class="standing-icon" data-standing={standing.name}>
    match standing {
      :refuted => <Icon name={icons.circle_x}/>
      :unproved => <Icon name={icons.unlink}/>
      :hopeful => <Icon name={icons.circle_dashed}/>
      :sketched => <Icon name={icons.pencil_line}/>
      :written => <Icon name={icons.scroll_text}/>
      :established => <Icon name={icons.circle_check}/>
      :given => <Icon name={icons.landmark}/>
    }
  </span>
}

pub view StandingBadge(standing: Standing) {
  <span class="standing" data-standing={standing.name}>
    <StandingIcon standing={standing}/>
    {standing.label}
  </span>
}
