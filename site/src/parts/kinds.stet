// How each kind is named and drawn. Its color comes from its class in style.css.
import icons { Icon }
import ../rules/portions { Kind }

pub table title(kind: Kind) -> Str {
  :restock  => "Restock"
  :cold     => "Cold restock"
  :recall   => "Recall"
  :disposal => "Disposal"
  :stays    => "Stays with you"
}

pub table handling(kind: Kind) -> Str {
  :restock  => "Sealed, resalable stock only."
  :cold     => "Keep at 2–8 °C. Don't freeze."
  :recall   => "Quarantine. Not for sale or use."
  :disposal => "To be destroyed. Not for sale or use."
  :stays    => "Don't send these."
}

pub view KindIcon(kind: Kind) {
  match kind {
    :restock => <Icon name={icons.package_check}/>
    :cold => <Icon name={icons.snowflake}/>
    :recall => <Icon name={icons.octagon_alert}/>
    :disposal => <Icon name={icons.flame}/>
    :stays => <Icon name={icons.store}/>
  }
}

pub view KindTag(kind: Kind) {
  <span class="kind-tag kind-{kind.name}"><KindIcon kind={kind}/>{title(kind)}</span>
}
