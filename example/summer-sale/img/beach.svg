<svg xmlns="http://www.w3.org/2000/svg" viewBox="0 0 300 250">
  <rect width="300" height="250" fill="skyblue"/>
  <rect y="180" width="300" height="70" fill="wheat"/>
</svg>
