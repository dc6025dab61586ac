// The bench's controls: which tool is in hand, and what it packs.
import icons { Icon }
import widgets/menus
import ../draw/ink
import ../packing/tools { Kit, Symmetry, Tool }
import ../rules/change { Change }
import ../rules/recipe { Layer, Pigment, Recipe, Tail, Weight }
import ../rules/shell { Fuse }
import ../rules/show { Slot }
import ./rework { SelectionButtons }
import ./studio
import ./thumbnail { Thumbnail }

var tool = Tool.pellet
var symmetry = Symmetry.mirror
var mix = Recipe(:aqua, :violet, :gold)
var nested: Slot = 3
var fuse = Fuse.medium

pub live kit = Kit {
  tool: @tool,
  symmetry: @symmetry,
  recipe: @mix,
  nested: studio.work.rack[@nested].shell,
  fuse: @fuse,
}

table title(of: Tool) -> Str {
  :pellet  => "Lay pellets"
  :ring    => "Ring of pellets"
  :heart   => "Heart of pellets"
  :star    => "Star of pellets"
  :flower  => "Flower of pellets"
  :divider => "Divider"
  :shell   => "Smaller shell"
  :scoop   => "Scoop out"
  :select  => "Select"
}

table hint(of: Tool) -> Str {
  :pellet                             => "Draw in the shell. What you draw is what bursts."
  :ring or :heart or :star or :flower => "Press in the shell, drag to size it, and let go."
  :divider                            => "Drag out a card. Whatever it shades lights late."
  :shell                              => "Tap to pack a shell that opens after this one."
  :scoop                              => "Drag over things to take them out."
  :select                             => "Tap or box things, and then drag or change them."
}

// Each of these is one or more rows of choices, under the tools.
type Setting = pellet | smaller_shell | repeat | selection

table settings_of(of: Tool) -> List<Setting> {
  :pellet                             => [:pellet, :repeat]
  :ring or :heart or :star or :flower => [:pellet]
  :divider or :scoop                  => [:repeat]
  :shell                              => [:smaller_shell, :repeat]
  :select                             => [:selection]
}

fn take_up(choice: Tool) {
  if choice != @tool { studio.select_none() }
  @tool = choice
}

pub view Toolbox() {
  <div class="segmented tools" role="group" aria-label="Tool">
    for choice in Tool.all {
      <button
        aria-label={title(choice)}
        data-tip={title(choice)}
        aria-pressed={choice == @tool}
        on.click={take_up(choice)}
      >
        <ToolIcon of={choice}/>
      </button>
    }
  </div>
  <p class="hint">{hint(@tool)}</p>
  if @tool == :select { <SelectionButtons/> }
  <div class="settings">
    for setting in settings_of(@tool) { <SettingRows of={setting}/> }
  </div>
}

view SettingRows(of: Setting) {
  match of {
    :pellet => <PelletChoices recipes={[@mix]} on.choose={@mix = value.of_recipe(@mix)}/>
    :smaller_shell => {
      <NestedChoice/>
      <FuseChoice fuses={[@fuse]} on.choose={@fuse = value}/>
    }
    :repeat => {
      <Choice
        label="Repeat"
        among={Symmetry.all}
        name={it => it.name}
        in_use={[@symmetry]}
        on.choose={@symmetry = value}
      />
    }
    :selection => {
      if not rework.recipes.is_empty() {
        <PelletChoices recipes={rework.recipes} on.choose={rework.apply(value)}/>
      }
      if not rework.fuses.is_empty() {
        <FuseChoice fuses={rework.fuses} on.choose={rework.apply(:fuse(value))}/>
      }
    }
  }
}

view ToolIcon(of: Tool) {
  <Icon
    name={match of {
      :pellet => icons.pencil
      :ring => icons.circle
      :heart => icons.heart
      :star => icons.star
      :flower => icons.flower
      :divider => icons.slash
      :shell => icons.bomb
      :scoop => icons.eraser
      :select => icons.square_dashed_mouse_pointer
    }}
  />
}

// A choice is shown as pressed if all of these recipes have it.
view PelletChoices(recipes: [Recipe], on.choose: Change) {
  for (label, layer) in [("Outer", Layer.outer), ("Middle", Layer.middle), ("Core", Layer.core)]
      key label {
    <Swatches
      label={label}
      in_use={recipes.map(it => it.pigment(layer))}
      on.choose={on.choose(:color(layer, value))}
    />
  }
  <Choice
    label="Weight"
    among={Weight.all}
    name={it => it.name}
    in_use={recipes.map(it => it.weight)}
    on.choose={on.choose(:weight(value))}
  />
  <Choice
    label="Sparks"
    among={Tail.all}
    name={it => it.name}
    in_use={recipes.map(it => it.tail)}
    on.choose={on.choose(:tail(value))}
  />
}

view FuseChoice(fuses: [Fuse], on.choose: Fuse) {
  <Choice
    label="Fuse"
    among={Fuse.all}
    name={it => it.name}
    in_use={fuses}
    on.choose={on.choose(value)}
  />
}

view Swatches(label: Str, in_use: [Pigment], on.choose: Pigment) {
  <span>{label}</span>
  <div class="swatches" role="group" aria-label="{label} layer">
    for pigment in Pigment.all {
      <button
        class="plain"
        aria-label="{label} {pigment.name}"
        aria-pressed={in_use.all(it => it == pigment)}
        style.color={ink.swatch(pigment)}
        on.click={on.choose(pigment)}
      ></button>
    }
  </div>
}

view Choice<T: Equal + Owned + Copy>(
  label: Str,
  among: [T],
  name: fn(T) -> Text,
  in_use: [T],
  on.choose: T,
) {
  <span>{label}</span>
  <div class="segmented" role="group" aria-label={label}>
    for k, choice in among key k {
      <button
        class="small"
        aria-pressed={in_use.all(it => it == choice)}
        on.click={on.choose(choice)}
      >
        {name(choice)}
      </button>
    }
  </div>
}

view NestedChoice() {
  <span>"Shell"</span>
  <menus.Select aria-label="Shell to pack inside">
    view label() { {studio.work.rack[@nested].name} }
    for slot, design in studio.work.rack key slot {
      <menus.Option selected={slot == @nested} on.click={@nested = slot}>
        <span class="option"><Thumbnail packing={design.shell}/>{design.name}</span>
      </menus.Option>
    }
  </menus.Select>
}
