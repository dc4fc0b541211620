// The scales around a chart. Each one's labels are evenly spaced from one end to the other.
pub view Axes(down: List<Text>, across: List<Text>, children: view()) {
  <span class="axes">
    <span class="down">
      for index, label in down key index { <span>{label}</span> }
    </span>
    children()
    <span class="across">
      for index, label in across key index { <span>{label}</span> }
    </span>
  </span>
}
