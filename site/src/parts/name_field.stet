// A field for a supplier's or a hotel's name, which suggests those that are known.
import unicode
import widgets/combobox

pub view NameField(label: Str, edit name: Text, known: [Text]) {
  live matches =
    known.filter(it => it != @name and unicode.lower(it).contains(unicode.lower(@name.trim())))

  <label>
    {label}
    <combobox.Combobox
      aria-label={label}
      text={@name}
      options={@matches[..min(@matches.size, 50)]}
      no_options=""
      on.input={@name = value}
      on.pick={@name = value}
    >
      view row(option) { {option} }
    </combobox.Combobox>
  </label>
}
