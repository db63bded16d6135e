// What the page's tables have in common.
import icons { Icon }
import extra/data_table { Query }
import ./editors { Record }

// A statement is printed whole, so its tables have all their rows on one page.
pub const one_page = Query { page_size: 1_000_000 }

pub view RowButtons(name: Str, record: Record) {
  <div class="row-buttons">
    <button
      class="ghost icon"
      aria-label="Edit {name}"
      data-tip="Edit"
      on.click={editors.open(record)}
    >
      <Icon name={icons.pencil}/>
    </button>
    <button
      class="ghost icon"
      aria-label="Remove {name}"
      data-tip="Remove"
      on.click={editors.remove(record, name)}
    >
      <Icon name={icons.trash}/>
    </button>
  </div>
}
