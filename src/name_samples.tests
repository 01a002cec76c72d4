// Statements that do something with the name X, a line for each. `\n` stands for a line break.
import ./language { Language }

fn samples(lines: Str) -> List<Text> { lines.lines().map(line => line.replace(`\n`, "\n")) }

// These declare X, or assign to it.
pub fn binding_samples(language: Language) -> List<Text> {
  samples(match language {
    :c => `
      T X;
      const char *const X = f();
      T a = 1, *X;
      T<U> X{a};
      decltype(a) X(b);
      struct { int a; } X;
      enum { A, X };
      auto& [a, X] = f();
      for (auto&& X : xs) {}
      g([](T&& X) {});
      g([](const T& X, U b) {});
      g([](T... X) {});
      g([X = a] {});
      void (*X)(int);
      try {} catch (T X) {}
      X |= a;
      (X) = a;
      --X;
      `
    :csharp => `
      T X;
      T a = 1, X;
      T? X;
      T[] @X;
      (T, U) X;
      var (a, (b, X)) = F();
      (a, X) = F();
      foreach (var X in xs) {}
      foreach (var (a, X) in xs) {}
      G(X => a);
      G((a, X) => a);
      G(out var X);
      G(a is T X && b);
      G(a is { } X);
      G(from X in xs select a);
      X ^= a;
      `
    :go => `
      var X T
      var a, X T
      var (\na T\nX []T\n)
      const X = 1
      a, X := f()
      switch {\ncase\na:\nX, b := f()\n}
      X, a.b = f()
      if X, ok := f(); ok {}
      if a {} else if X := f(); a {}
      for _, X := range xs {}
      select {\ncase X := <-c:\n}
      g(func(X, a T) {})
      g(func(a T, X ...T) {})
      g(func() (X T) {})
      (X) = a
      `
    :java => `
      T X;
      T a = f(1, 2), X;
      List<List<T>> X;
      T[] X;
      for (final T X : xs) {}
      g(X -> a);
      g((a, X) -> a);
      g(a instanceof T X && b);
      g(new T() { void h(T... X) {} });
      try {} catch (T | U X) {}
      X &= a;
      `
    :javascript => `
      let X
      var a = 1,\nX
      const { X } = a
      const { a: [b, ...X] = c } = d
      const { a, b: X = 1 } = d
      ;({ X } = a)
      ;[a, X] = b
      for (X of xs) {}
      for await (const [a, X] of xs) {}
      function X() {}
      function* X() {}
      class X {}
      g(X => a)
      g(a ? b() : X => c)
      g({ a, b: X => c })
      g({ for(X) {} })
      g(a ? (X): T => b : c)
      g(async (a, X = 1) => a)
      g(({ a: X }: T): U => a)
      g(a ? function (X?: T): U {} : b)
      g({ h<T>(a: Map<T, U>, X: T): U {} })
      class A { constructor(@B() private X: T) {} }
      class A { #h(X): T {} }
      try {} catch (X) {}
      a ? b : X = c
      X ||= a
      X! = a
      ;(X as any) = a
      ;(<any>X) = a
      `
    :rust => `
      let X;
      let (a, mut X): (T, U) = f();
      let T { a: X, .. } = f();
      if let Some(T { X }) = f() {}
      for (a, X) in xs {}
      g(|a, &X| a);
      g(move |X: T| a);
      match a { A => {} B(X) if b => c }
      match a { T { X } | U { a } => c }
      match a { X @ 1..=2 => c }
      fn h<F: Fn(T) -> U>(a: F, X: T) {}
      static mut X: T = a;
      use a::{b, c as X};
      (a, X) = f();
      X &= a;
      `
  })
}

// These only read X, or are about something else of that name.
pub fn reading_samples(language: Language) -> List<Text> {
  samples(match language {
    :c => `
      a = b && X;
      bool a = X;
      a.X = X;
      g(!X, X ? a : b);
      std::cout << X;
      (void)X;
      g([this, X] {});
      if (g() != false ? X : !X) {}
      a = !(b ? (c ? d : X) : e);
      a = b ? X : c;
      a &= X;
      if (a) return X;
      `
    :csharp => `
      G(a, X, b);
      G(X: a);
      var a = b ? X : c;
      this.X = (T)X;
      a[X] = $"{X}";
      if (a) return X;
      `
    :go => `
      g(a, X)
      a, b := c, X
      var a, b = c, X
      a.X, b[X] = X, T{X: X}
      func() { g(X) }()
      if a { return b, X }
      `
    :java => `
      g(a, X, b);
      T a = b ? X : c, d = (T) X;
      this.X = X;
      g(() -> X);
      assert X;
      T[] a = { b, X, c };
      `
    :javascript => `
      g(a, X, { X }, [X], { X: 1 })
      const a = X, b = c ? g(X) : X
      const { X: a, b = X, [X]: c } = d
      a[X] = this.X = this.#X = X
      g((a = X) => X)
      g(X).a = b
      a ? this.#g(X) : b
      a ? (<A b={X} />) : c
      for (const a of g(X)) {}
      g(<A X={X}>{X}</A>)
      `
    :rust => `
      g(a, X);
      let a = T { X };
      let T { X: a } = b;
      g(|a| X, || X);
      match X { A if g(X) => X, _ => X }
      for a in g(X) {}
      println!("{}", X);
      a.X = X;
      `
  })
}

// These may change a variable X, though not a constant.
pub fn reference_samples(language: Language) -> List<Text> {
  samples(match language {
    :c => `
      p = &X;
      p = &(X);
      bool& a = X;
      T a = X;
      bool a, &b = X;
      auto&& a = b ? X : c;
      T a{X};
      T a = { .b = X };
      g(a, X);
      g<T>((X));
      std::cin >> X;
      g([&X] {});
      g(a && b ? c() : (d ? X : e));
      (a ? X : b) = c;
      g([&]() -> bool& { return X; });
      `
    :csharp => `
      G(ref X);
      G(out @X);
      ref bool a = ref (X);
      p = &X;
      X.Toggle();
      `
    :go => `
      g(&X)
      p := &(X)
      `
    :java | :javascript => ""
    :rust => `
      g(&mut X);
      g(&X);
      let ref a = X;
      set!(X);
      `
  })
}
