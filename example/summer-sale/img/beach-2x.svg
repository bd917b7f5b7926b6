<svg xmlns="http://www.w3.org/2000/svg" viewBox="0 0 300 250">
  <rect width="300" height="250" fill="skyblue"/>
  <rect y="180" width="300" height="70" fill="wheat"/>
  <path d="M0 180q25-20 50 0t50 0 50 0 50 0 50 0 50 0" fill="none" stroke="white"/>
  <path d="M0 160q25-20 50 0t50 0 50 0 50 0 50 0 50 0" fill="none" stroke="white"/>
</svg>
