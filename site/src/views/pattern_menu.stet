// The seven patterns to choose from. Any pattern is none.
import ../rules/patterns { Pattern }

pub view PatternMenu(chosen: Pattern?, on.choose: Pattern?) {
  <label>
    "Pattern"
    <select value={chosen} on.change={on.choose(value)}>
      <option value="">"Any pattern"</option>
      for choice in Pattern.all { <option value={choice.name}>{choice.title}</option> }
    </select>
  </label>
}
