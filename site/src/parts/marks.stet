// The small signs that every screen uses for verdicts and aspects.
import icons { Icon }
import ../rules/compare { Verdict }
import ../rules/review { Status }
import ../rules/terms { Aspect }

pub view VerdictIcon(verdict: Verdict) {
  match verdict {
    :equal => <Icon name={icons.equal}/>
    :better => <Icon name={icons.arrow_up}/>
    :different => <Icon name={icons.equal_not}/>
    :unclear => <Icon name={icons.circle_question_mark}/>
  }
}

pub view StatusBadge(status: Status) {
  match status {
    :open => <span class="badge">{status.label()}</span>
    :reopened(_) => <span class="badge reopened">
      <Icon name={icons.rotate_ccw}/>{status.label()}
    </span>
    :settled(verdict, _) => {
      <span class="badge toned" data-verdict={verdict.name}>
        <VerdictIcon verdict={verdict}/>{verdict.label}
      </span>
    }
  }
}

pub view AspectIcon(aspect: Aspect) {
  match aspect {
    :grade => <Icon name={icons.star}/>
    :beds => <Icon name={icons.bed_double}/>
    :outlook => <Icon name={icons.binoculars}/>
    :outside => <Icon name={icons.fence}/>
    :meals => <Icon name={icons.utensils}/>
    :cancellation => <Icon name={icons.calendar_x}/>
    :guests => <Icon name={icons.users}/>
  }
}
