// A staging table to enter, and what it would have done with the log.
import ../desk
import ../rules/study { Study }
import ./stage_form { Draft, StageForm }

pub view StagingView(study: Frozen<Study>, edit draft: Draft) {
  <StageForm study={study} in_use={desk.staging} draft={edit @draft}/>
}
