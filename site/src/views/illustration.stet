// A small sheet that comes apart into three tables, to show what the page does.

data Block { x: Int, y: Int, tint: Int, title: Text, widths: List<Int>, rows: List<List<Text>> }

const row_height = 22

const blocks: List<Block> = [
  Block {
    x: 20,
    y: 0,
    tint: 1,
    title: "",
    widths: [80, 130],
    rows: [
      ["customer", "address"], ["Maya", "12 Linden St"], ["Tom", "48 Pearl St"],
      ["Maya", "12 Linden St"], ["Maya", "12 Lindon St"],
    ],
  },
  Block {
    x: 230,
    y: 0,
    tint: 0,
    title: "",
    widths: [60],
    rows: [["qty"], ["2"], ["1"], ["1"], ["3"]],
  },
  Block {
    x: 290,
    y: 0,
    tint: 2,
    title: "",
    widths: [110, 80],
    rows: [
      ["product", "price"],
      ["Sencha", "11.00"],
      ["Sencha", "11.00"],
      ["Rooibos", "8.50"],
      ["Sencha", "11.00"],
    ],
  },
  Block {
    x: 0,
    y: 180,
    tint: 1,
    title: "customers",
    widths: [70, 94],
    rows: [["customer", "address"], ["Maya", "12 Linden St"], ["Tom", "48 Pearl St"]],
  },
  Block {
    x: 186,
    y: 180,
    tint: 0,
    title: "orders",
    widths: [70, 32, 66],
    rows: [
      ["customer", "qty", "product"], ["Maya", "2", "Sencha"], ["Tom", "1", "Sencha"],
      ["Maya", "1", "Rooibos"], ["Maya", "3", "Sencha"],
    ],
  },
  Block {
    x: 376,
    y: 180,
    tint: 2,
    title: "products",
    widths: [72, 52],
    rows: [["product", "price"], ["Sencha", "11.00"], ["Rooibos", "8.50"]],
  },
]

pub view Illustration() {
  <svg
    viewBox="-1 -1 502 294"
    role="img"
    aria-label="A sheet with a mistyped address, split into customers, orders and products"
  >
    <path class="flow tint-1" d="M20 110C20 140 0 150 0 180H164C164 150 230 140 230 110Z"/>
    <path class="flow tint-0" d="M230 110C230 140 186 150 186 180H354C354 150 290 140 290 110Z"/>
    <path class="flow tint-2" d="M290 110C290 140 376 150 376 180H500C500 150 480 140 480 110Z"/>
    <path class="link" d="M164 191H186M354 191H376"/>
    for at, block in blocks key at { <Cells block={block}/> }
    <rect class="stray" x="101" y="89" width="100" height="20" rx="4"/>
  </svg>
}

view Cells(block: Block) {
  width = block.widths.sum()

  <g class="tint-{block.tint}" transform="translate({block.x} {block.y})">
    <text class="title" x={width / 2} y="-8">{block.title}</text>
    for row, cells in block.rows key row {
      <rect class.head={row == 0} y={row * row_height} width={width} height={row_height}/>
      for column, cell in cells key column {
        <text class.head={row == 0} x={block.widths[..column].sum() + 7} y={row * row_height + 15}>
          {cell}
        </text>
      }
    }
  </g>
}
