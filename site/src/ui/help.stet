pub view Help() {
  <section class="panel" aria-label="How it works">
    <h2>"How it works"</h2>
    <details name="help">
      <summary>"Who picks next?"</summary>
      <p>
        "In a draft, any change shares the season out again. "
        "Each partner is due its share of the credits spent so far. The one that's furthest behind picks, unless it can't use any night that's left, or passes. "
        "It takes a night that it needs if it can, then one beside its own, then the darkest."
      </p>
    </details>
    <details name="help">
      <summary>"When does a partner pass?"</summary>
      <p>
        "If you turn on passing in its editor, it picks only nights that it needs while it's ahead, which is when its balance is below zero. "
        "That's judged at each pick, and its reserved nights are still its own. "
        "The picking ends when nobody can pick, and the nights that are left go to nobody."
      </p>
    </details>
    <details name="help">
      <summary>"What does publishing do?"</summary>
      <p>
        "It holds the schedule still. A night then changes hands only when you give or swap that very night, or when its owner rules it out and so gives it back to nobody. "
        "Nobody picks unless you press Whoever picks, which shares out just the selected nights, once. "
        "A night is open if it's nobody's, some partner can use it and you didn't keep it empty."
      </p>
    </details>
    <details name="help">
      <summary>"How do I swap nights?"</summary>
      <p>
        "In a published season, select some nights, choose where another stretch of the same length begins, and press Swap. "
        "They exchange owners night for night, but a pair is skipped if it would give a partner a night that it can't use. "
        "A night that changes hands counts as one that you gave, so a withdrawal keeps it, though one that goes to nobody is kept empty only if the other night was. "
        "Each partner pays for the nights that it then has, and no debt is recorded."
      </p>
    </details>
    <details name="help">
      <summary>"How do I tell the partners?"</summary>
      <p>
        "Changes lists the nights whose owner differs from the latest version, to download or print. "
        "Publish again makes the schedule as it stands the next version. "
        "Withdraw makes it a draft, which is shared out again from the nights that you decided."
      </p>
    </details>
    <details name="help">
      <summary>"What's carried forward?"</summary>
      <p>
        "A balance is what a partner brought in, plus what it's due, less what it spent. "
        "Nobody pays for maintenance, for an empty night or for one that was passed on or is open. "
        "A published season is carried as it stands, whether or not you published it again."
      </p>
    </details>
    <details name="help">
      <summary>"What counts as dark?"</summary>
      <p>
        "A night is dark if under 25% of the moon is lit at midnight, and bright if over 75% is. "
        "Its hours are those with the sun 18° below the horizon. Both are approximate."
      </p>
    </details>
    <details name="help">
      <summary>"What are the corner marks?"</summary>
      <p>
        "A pale corner is a night that you reserved or kept empty. A red one is a date that a partner has marked unusable. "
        "A date on white is a night that has changed hands since the latest version."
      </p>
    </details>
  </section>
}
