// The three groups, drawn the same way wherever they appear.
import ../../share/wording { share }
import ../../src/groups { Group, Split }

pub table label(group: Group) -> Str {
  :unaffected => "Unaffected"
  :can_update => "Can update"
  :stranded   => "Stranded"
}

fn size(split: Split, group: Group) -> Int {
  match group {
    :unaffected => split.unaffected
    :can_update => split.can_update
    :stranded => split.stranded
  }
}

fn total(split: Split) -> Int { split.unaffected + split.can_update + split.stranded }

// The style sheet gives each part a least width, so that a few stranded customers still show.
pub view SplitBar(split: Split) {
  <div class="split-bar" aria-hidden="true">
    for group in Group.all if size(split, group) > 0 {
      <span class="group-{group.name}" style.flex-grow="{size(split, group)}"></span>
    }
  </div>
}

pub view SplitFigures(split: Split, explanation: view(Group)) {
  <dl class="split-figures">
    for group in Group.all {
      <div class="group-{group.name}">
        <dt>{label(group)}</dt>
        <dd class="size">{size(split, group).with_commas()}</dd>
        <dd class="share">{share(size(split, group), total(split))}</dd>
        <dd class="muted">explanation(group)</dd>
      </div>
    }
  </dl>
}

pub view Legend() {
  <ul class="legend">
    for group in Group.all { <li class="group-{group.name}">{label(group)}</li> }
  </ul>
}
