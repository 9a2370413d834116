// The library's emblem, a camel with a box of books. Lucide has no camel.
pub view Camel() {
  <svg class="camel" viewBox="0 0 64 52" aria-hidden="true">
    <path
      fill="currentColor"
      d="M7 22C8 16 13 15 16 11C19 6 27 5 31 11C34 15 37 17 40 19C44 21 47 19 48 14L49 7C49 4 51 3 52 1L54 3L61 5C64 6 64 10 61 10L56 10C55 16 55 22 50 27C47 30 43 30 41 31L42 40L45 49L47 51L42 51L39 41L36 33L35 41L34 49L36 51L31 51L32 41L31 32C27 33 22 32 19 30L18 39L21 49L23 51L18 51L14 40L14 34L10 41L9 49L11 51L6 51L7 40L9 31C8 29 8 27 8 26L5 34L3 33Z"
    />
    <rect class="camel-books" x="17" y="15" width="15" height="11" rx="1.5"/>
    <path class="camel-spines" d="M21 17.5v6M24.5 17.5v6M27.5 17.8l1.3 5.5"/>
  </svg>
}
