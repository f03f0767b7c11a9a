<style>
  body { font: 1rem/1.5 system-ui, sans-serif; color: #1d2530; max-width: 48rem; margin: 2rem auto; padding: 0 1rem }
  h1 { line-height: 1.2; margin-bottom: 0 }
  h2 { margin: 2rem 0 0; padding-left: .6rem; border-left: .4rem solid #e0a100 }
  p { margin: .3rem 0 .8rem; color: #4c5866 }
  .clear { margin-top: 2rem; padding: 1rem; background: #e7f4ea; color: #17502a }
  table { width: 100%; border-collapse: collapse; table-layout: fixed }
  th, td { padding: .4rem .6rem; border-bottom: 1px solid #d5dae0; text-align: left; overflow-wrap: anywhere }
  th { background: #f1f3f6 }
  th:nth-child(3) { width: 3.5rem }
  tr > :last-child { width: 5.5rem; text-align: right; font-weight: 600 }
  aside { margin-top: 3rem; padding: 1rem; border: 2px dashed #7d93b2; background: #f5f8fc }
  aside h2 { margin: 0; padding: 0; border: 0 }
  aside h3 { margin: 1.5rem 0 0 }
  aside td:last-child { font-weight: 400; font-style: italic }
</style>
